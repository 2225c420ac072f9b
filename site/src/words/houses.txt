ace ache acorn actor adult after agent aisle alarm album ale alley almond altar amber amulet angel
ankle ant anthem antler anvil apple apron arch area arena armor aroma arrow art ash aster atlas atom
attic attire aunt avenue awe bacon badge bagel baker banjo barn basil bell berry bison blade bread
brick broom cabin cactus camel cameo camera candle cargo carrot castle cedar cell cello cent center
chair chalk chef cherry chess chest chord chorus cider cinema circus clock clover cobra cocoa coffee
cola comet comma coupon crab cream crow crown daisy dance decor decree delta demo denim dent depot
desk diner dingo disco ditto domino donkey dragon drama dream dress drum dye eagle earl earth easel
echo edge editor eel effort egg elbow elder elf elm ember empire emu enamel endive engine entry
envoy epic era eraser ermine errand error essay estate ether event exit extra fable fern flag flora
flute fox frame gala garlic gate gem genie germ ghost giant glass globe glove goat grape gravy guava
halo ham harp hazel heart hedge herb hero hill hippo hive honey horse hotel hyena icon idea idol
igloo image inch index infant ink inn insect iron itch item ivory ivy jewel kennel kernel kettle key
kid king kite kiwi knee koala label lace ladder lamp lane lark lash latch lava leaf ledge lemon
lentil letter lever lilac lily lime linen lion llama lock lodge loft logo lotus lunch madam magic
mango manor maple mask mate medal medic melon memo menu merit metro mint model moth motor motto
mouse music nectar needle nerve nest nickel niece night noodle north nose note novel nurse nutmeg
oak oat oboe odor oil olive omen onion opal opera orange orbit orchid order organ otter ounce outfit
oval oven owl owner panda pansy paper pasta paste pastor patio peach pear pecan pedal pepper petal
photo piano pilot pizza plaza plum poem polka pony porch potato puma radar radio rain ramp ranch
raven rayon razor recipe reel relic rental rest rhino ribbon rice ridge ring robin rock roof rookie
room rope rose route ruby rust safari salad salami salsa samba scarf shed sister soda sofa spice
stamp stereo stone sugar table taco tailor talent tango taste tea team temple tempo tennis tent term
thorn thread thumb tiara ticket tiger timber tin title toast toe tomato torch toucan towel tower
tree tuba tube tulip tundra tunic tutor udder umpire uncle unit urn usher valley vase velvet venom
vent verb verge verse vest veto video villa vine viola violin viper visa vista vowel wagon walnut
wasp wheat willow window wolf yard yarn yeti yoga yogurt zebra zero
