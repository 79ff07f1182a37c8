extract,assay,value
basil,S. aureus zone mm,14.2
basil,E. coli zone mm,11.3
basil,ABTS scavenging %,58.7
basil,FRAP umol/g,684.2
basil,COX-2 inhibition %,44.0
birch,S. aureus zone mm,20.3
birch,ABTS scavenging %,54.6
birch,FRAP umol/g,623.0
birch,COX-2 inhibition %,24.9
borage,E. coli zone mm,11.1
borage,DPPH scavenging %,36.5
borage,ABTS scavenging %,47.0
borage,FRAP umol/g,480.3
borage,COX-2 inhibition %,37.3
borage,5-LOX inhibition %,28.4
borage,NO inhibition %,37.0
burdock,E. coli zone mm,8.5
burdock,Candida zone mm,9.5
burdock,DPPH scavenging %,52.1
burdock,ABTS scavenging %,54.9
burdock,COX-2 inhibition %,48.8
chamomile,S. aureus zone mm,15.4
chamomile,E. coli zone mm,12.4
chamomile,FRAP umol/g,642.9
chamomile,COX-2 inhibition %,42.0
chamomile,5-LOX inhibition %,33.1
clove,S. aureus zone mm,10.2
clove,E. coli zone mm,8.2
clove,B. subtilis zone mm,11.9
clove,Candida zone mm,7.8
clove,DPPH scavenging %,35.7
clove,ABTS scavenging %,43.5
clove,FRAP umol/g,499.4
clove,COX-2 inhibition %,43.8
clove,5-LOX inhibition %,36.0
clove,NO inhibition %,45.8
comfrey,S. aureus zone mm,12.8
comfrey,B. subtilis zone mm,15.1
comfrey,Candida zone mm,11.3
comfrey,ABTS scavenging %,46.4
comfrey,FRAP umol/g,536.5
comfrey,COX-2 inhibition %,38.5
comfrey,5-LOX inhibition %,36.0
comfrey,NO inhibition %,40.4
dandelion,S. aureus zone mm,16.4
dandelion,B. subtilis zone mm,19.1
dandelion,Candida zone mm,15.0
dandelion,ABTS scavenging %,55.5
elder,S. aureus zone mm,13.6
elder,B. subtilis zone mm,13.4
elder,COX-2 inhibition %,41.5
elder,5-LOX inhibition %,35.6
fennel,Candida zone mm,13.4
fennel,FRAP umol/g,594.7
fennel,COX-2 inhibition %,34.9
feverfew,E. coli zone mm,8.6
feverfew,Candida zone mm,9.5
feverfew,ABTS scavenging %,51.3
feverfew,COX-2 inhibition %,46.1
garlic,S. aureus zone mm,11.8
garlic,E. coli zone mm,8.5
garlic,DPPH scavenging %,32.7
garlic,ABTS scavenging %,40.9
garlic,FRAP umol/g,403.3
garlic,NO inhibition %,39.7
ginger,S. aureus zone mm,12.7
ginger,E. coli zone mm,10.6
ginger,B. subtilis zone mm,15.0
ginger,ABTS scavenging %,53.1
ginger,COX-2 inhibition %,44.8
ginger,NO inhibition %,47.2
ginkgo,S. aureus zone mm,19.9
ginkgo,B. subtilis zone mm,22.8
ginkgo,Candida zone mm,18.0
ginkgo,DPPH scavenging %,32.8
ginkgo,ABTS scavenging %,33.9
ginkgo,FRAP umol/g,349.5
ginkgo,5-LOX inhibition %,13.1
ginkgo,NO inhibition %,19.1
hawthorn,DPPH scavenging %,39.7
hawthorn,FRAP umol/g,482.6
hops,E. coli zone mm,10.0
hops,Candida zone mm,10.9
hops,ABTS scavenging %,49.5
hops,COX-2 inhibition %,37.9
hops,NO inhibition %,43.6
juniper,S. aureus zone mm,7.9
juniper,E. coli zone mm,5.8
juniper,B. subtilis zone mm,11.0
juniper,COX-2 inhibition %,63.5
juniper,5-LOX inhibition %,53.2
lavender,S. aureus zone mm,12.5
lavender,FRAP umol/g,672.9
lavender,COX-2 inhibition %,40.0
licorice,S. aureus zone mm,11.8
licorice,B. subtilis zone mm,13.4
licorice,Candida zone mm,11.4
licorice,DPPH scavenging %,56.8
licorice,ABTS scavenging %,64.3
licorice,5-LOX inhibition %,43.0
marigold,S. aureus zone mm,14.5
marigold,Candida zone mm,10.5
marigold,DPPH scavenging %,44.6
marigold,5-LOX inhibition %,36.3
marigold,NO inhibition %,43.4
mint,E. coli zone mm,17.5
mint,Candida zone mm,18.6
mint,DPPH scavenging %,61.7
mint,ABTS scavenging %,65.5
mint,FRAP umol/g,771.4
mint,5-LOX inhibition %,28.3
myrtle,B. subtilis zone mm,11.1
myrtle,ABTS scavenging %,37.0
myrtle,COX-2 inhibition %,37.2
myrtle,5-LOX inhibition %,34.3
myrtle,NO inhibition %,45.9
neem,E. coli zone mm,7.7
neem,B. subtilis zone mm,12.4
neem,DPPH scavenging %,63.9
neem,ABTS scavenging %,66.1
neem,5-LOX inhibition %,46.5
nettle,DPPH scavenging %,64.1
nettle,COX-2 inhibition %,50.0
nettle,NO inhibition %,55.5
oregano,E. coli zone mm,7.5
oregano,DPPH scavenging %,26.4
oregano,COX-2 inhibition %,39.2
parsley,E. coli zone mm,5.8
parsley,Candida zone mm,7.4
parsley,DPPH scavenging %,41.0
parsley,ABTS scavenging %,43.4
parsley,FRAP umol/g,480.3
parsley,COX-2 inhibition %,47.7
parsley,NO inhibition %,47.8
rosemary,S. aureus zone mm,20.7
rosemary,Candida zone mm,17.6
rosemary,ABTS scavenging %,50.6
rosemary,FRAP umol/g,584.5
sage,E. coli zone mm,9.1
sage,DPPH scavenging %,66.0
sage,5-LOX inhibition %,43.0
sorrel,E. coli zone mm,11.3
sorrel,DPPH scavenging %,58.0
sorrel,ABTS scavenging %,62.5
sorrel,FRAP umol/g,727.5
sorrel,5-LOX inhibition %,40.0
tansy,S. aureus zone mm,21.9
tansy,DPPH scavenging %,70.7
tansy,ABTS scavenging %,71.8
tansy,COX-2 inhibition %,35.0
tansy,5-LOX inhibition %,29.3
thyme,B. subtilis zone mm,15.4
thyme,DPPH scavenging %,45.0
thyme,FRAP umol/g,557.1
thyme,COX-2 inhibition %,42.0
thyme,5-LOX inhibition %,35.6
turmeric,E. coli zone mm,9.4
turmeric,ABTS scavenging %,53.8
valerian,S. aureus zone mm,14.8
valerian,E. coli zone mm,12.4
valerian,B. subtilis zone mm,17.8
valerian,DPPH scavenging %,50.3
valerian,ABTS scavenging %,60.2
valerian,FRAP umol/g,702.7
valerian,COX-2 inhibition %,37.8
valerian,5-LOX inhibition %,33.1
willow,S. aureus zone mm,16.2
willow,E. coli zone mm,12.5
willow,B. subtilis zone mm,18.7
willow,DPPH scavenging %,43.4
willow,ABTS scavenging %,51.0
willow,FRAP umol/g,631.4
willow,COX-2 inhibition %,32.6
willow,5-LOX inhibition %,31.2
willow,NO inhibition %,38.9
wormwood,S. aureus zone mm,13.6
wormwood,E. coli zone mm,11.3
wormwood,Candida zone mm,13.3
wormwood,ABTS scavenging %,60.5
wormwood,COX-2 inhibition %,43.6
wormwood,NO inhibition %,42.6
yarrow,S. aureus zone mm,16.2
yarrow,E. coli zone mm,12.3
yarrow,Candida zone mm,14.3
yarrow,DPPH scavenging %,51.0
yarrow,COX-2 inhibition %,34.2
yarrow,5-LOX inhibition %,29.6
yarrow,NO inhibition %,40.5
