extract,assay,value
basil,IC50,>100
basil,MIC,512
basil,inhibition %,6
basil,toxicity,10.8
birch,IC50,8.45
birch,MIC,32
birch,inhibition %,74
birch,toxicity,21.5
borage,MIC,32
borage,inhibition %,42
burdock,IC50,12.8
burdock,MIC,32
burdock,inhibition %,70
burdock,toxicity,22.4
clove,IC50,5.15
clove,MIC,8
clove,inhibition %,86
comfrey,IC50,13
comfrey,MIC,16
comfrey,inhibition %,75
comfrey,toxicity,23.6
fennel,IC50,3.75
fennel,MIC,4
fennel,inhibition %,104
fennel,toxicity,31.4
ginger,IC50,>100
ginger,MIC,128
ginger,toxicity,12.3
ginkgo,IC50,26.1
ginkgo,toxicity,19.2
juniper,MIC,512
juniper,toxicity,11.3
lavender,IC50,>100
lavender,MIC,128
lavender,inhibition %,32
licorice,IC50,55.5
licorice,MIC,32
licorice,inhibition %,61
licorice,toxicity,20.5
mint,MIC,2
neem,IC50,19.2
neem,MIC,16
oregano,IC50,13.6
oregano,MIC,16
oregano,toxicity,23.9
sage,IC50,0.247
sage,toxicity,34.7
