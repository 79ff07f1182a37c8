assay,better,scale,min,max
IC50,low,log,,100
MIC,low,log,,
inhibition %,high,linear,0,100
toxicity,neither,,,
