aboard abyss adrift afloat alga algae algal anchor aqua ark arks armada ashore astern atoll awash
bail bails bank banks barge bass bath bathe baths bay bayed bayou bays beach beaver beck becks berg
bergs berth bidet bilge boat boats bog boggy bogs boil boils bream brine briny brook bubble buoy
buoys burble canal canoe carp carps cascade cay cays channel char cistern clam clams cloud coast cod
cods conch conches coot coots coral cove coves crab crabs creek cruise current dam dammed damp
damped dampen damps dams dank deep deeps delta deltas deluge depth dew dews dewy dhow dike dikes
dilute dinghy dip dips ditch dive dived diver dives dock docks dory douse dowse drain drains drank
dredge drench drift drink drip drips drizzle drool drop drops drown duck ducks dunk dunks dyke dykes
ebb ebbed ebbs eddy eel eels eft egret eider elver elvers estuary ewer ewers fathom fen fens ferry
fin fins fish fisher fishy fjord fleet float floe floes flood flow flows fluid flume flush foam
foams foamy fog foggy fogs ford fords fountain frog frogs frost froth gar geyser gill gills glacier
grebe gulf gulfs gull gulls gully gulp gulps guppy gurgle gush gusher gutter hail hails harbor heron
herring hippo hippos hose hosed hoses hull hulls humid hydro ice iceberg iced ices icicle icing icy
inlet island isle isles islet jet jets jetty kayak keel keels kelp kelps ketch ketches koi krill
lagoon lake lakes leach leak leaks leaky leech lido lidos limpet liquid lobster loch loches marina
marine marlin marsh marshy mast masts meander melt melts mere meres minnow mire mired mires miring
mist mists misty moat moats moist monsoon moor moors moray mud muddy muds mussel naval navy neap
neaps newt newts oar oars oasis ocean oceanic ooze oozed oozes oozy orca orcas otter otters oxbow
oyster paddle pearl perch perches pier piers pike pikes pipe pipes plash plunge pond ponds pool
pools port ports pour pours prawn prow prows puddle puffin pump pumps quay quays quench raft rafts
rain rained rains rainy rapids reed reeds reef reefs rill rills rime rimes rinse ripple river rivers
roe roes roil roils row rowed rower rows rudder sail sailor sails saline salmon sank sardine scow
scows scuba scull sea seal seals seaman seas seep seeps sewer shad shark shell ship ships shoal
shore shower shrimp silt silts sink sinks sip sips skiff sleet sloop slop slops slosh sluice slush
snow snows snowy soak soaks sodden soggy sop soppy sops souse spa spas spate spill splash splatter
sponge spout spray spring spume spurt squall squid squirt steam steamy stern storm stormed stormy
strait stream suds sump sumps sunk sunken surf surfs surge swam swamp swan swans sweat swell swim
swims swum tank tanks tap taps tarn tarns teal teals tear tears teary tern terns thaw thaws tidal
tide tided tides tiding torrent trawl trickle trout tsunami tub tubs tuna tunas vapor wade waded
wader wades wadi wadis wake wakes walrus wash washer water watery wave waved waves wavy weep weeps
weir weirs well welled wells wept wet wetly wets wetter wettest whale wharf whelk yacht yardarm yaw
yawl yawls yaws
