// What had become of each building and each thing by each party.
import ./cast { Building, Thing }

pub table building_line(building: Building, year: Int) -> Str? {
  :home        | 1957 => "A balcony on stilts. Wilf means to put a house under it."
  :home        | 1967 => "It has walls now, and even stairs."
  :home        | 1977 => "You have asked to paint your room black."
  :home        | 1987 => "Ida has put up window boxes, and aired the spare room for no reason."
  :home        | 1997 => "Three floors, three generations and one bathroom."
  :home        | 2007 => "The ivy that Wilf never got round to is doing well."
  :home        | 2017 => "The ninth stair creaks. Nobody is allowed to mend it."
  :home        | 2027 => "The oldest house in the world, built from the top down."
  :bakery      | 1957 => "Four posts and a promise of buns."
  :bakery      | 1967 => "Its door opens on a blind corner. Nobody has thought about this."
  :bakery      | 1977 => "A second floor, for Mabel, Otto and the cot."
  :bakery      | 1987 => "The smell of bread goes round the world, and comes in at the back door."
  :bakery      | 1997 => "People come from three worlds away for a slice of Collision."
  :bakery      | 2007 => "A third floor, for Clementine, Yuki and the same cot."
  :bakery      | 2017 => "The ivy is said to taste faintly of cinnamon."
  :bakery      | 2027 => "Three tiers, like all the family's best work."
  :surgery     | 1967 => "It isn't ready for the doctor, who is needed at once."
  :surgery     | 1977 => "One room, with a drum in it."
  :surgery     | 1987 => "An upstairs has been added, to put the drum in."
  :surgery     | 1997 => "The window boxes are medicinal."
  :surgery     | 2007 => "Mr Grimsby calls weekly, with nothing the matter."
  :surgery     | 2017 => "There is a bowler hat on the peg in the hall."
  :surgery     | 2027 => "Sixty years, and it has mostly been dizziness."
  :lighthouse  | 1967 => "Going up, several million miles from the nearest rock."
  :lighthouse  | 1977 => "Lit at last. The beam will be back in ten years."
  :lighthouse  | 1987 => "The beam is back. The Captain reports another lighthouse."
  :lighthouse  | 1997 => "Raised by a floor, to be taller than the other one."
  :lighthouse  | 2007 => "The other one has been raised by a floor."
  :lighthouse  | 2017 => "The neighbors take turns to light it."
  :lighthouse  | 2027 => "No ship has ever come to harm here."
  :quiet_house | 1977 => "Ordered by post, with extra thick walls."
  :quiet_house | 1987 => "As far from the band as he could get it."
  :quiet_house | 1997 => "A second floor, to get above the noise."
  :quiet_house | 2007 => "A third floor. It happens to have a view of the doctor's."
  :quiet_house | 2017 => "A window has been seen open."
  :quiet_house | 2027 => "The neighbors have had to speak to him about the gramophone."
  :dance_hall  | 1987 => "So far it's a floor, which Lola says is the main thing."
  :dance_hall  | 1997 => "The floor curves with the world, so every dance ends by the wall."
  :dance_hall  | 2007 => "A room upstairs, with thick curtains, for shy pupils."
  :dance_hall  | 2017 => "The shy pupil has graduated."
  :dance_hall  | 2027 => "Open every night but this one."
  :workshop    | 1997 => "Priya has been asked to stop making them in the kitchen."
  :workshop    | 2007 => "This is its second roof."
  :workshop    | 2017 => "The first roof can be seen on clear nights."
  :workshop    | 2027 => "Please knock gently."
  _            | _    => none
}

pub table thing_line(thing: Thing, year: Int) -> Str? {
  :tree      | 1947 => "An apple core, thrown over a shoulder."
  :tree      | 1957 => "A sapling. Wilf has bent the street to miss it."
  :tree      | 1967 => "Its first apples, which are terrible."
  :tree      | 1977 => "You have climbed it, to see if there's anywhere else."
  :tree      | 1987 => "Somebody has carved M + O in it, and then tripped over a root."
  :tree      | 1997 => "It has caught a kite, and means to keep it."
  :tree      | 2007 => "Wilf is under it now, in the spot that he picked."
  :tree      | 2017 => "Ida too. The apples have been sweeter lately."
  :tree      | 2027 => "Its roots go right through the world. Nobody remembers planting it."
  :telescope | 1947 => "Ida's pocket spyglass. There's nothing to see in it yet but grass."
  :telescope | 1957 => "The spyglass, on three legs. There's a picnic in it."
  :telescope | 1967 => "Lengthened with a cocoa tin, it can manage two laps."
  :telescope | 1977 => "A spare lens from the lighthouse makes it three."
  :telescope | 1987 => "In perfect working order, whatever Ida told the mender."
  :telescope | 1997 => "Sam has rebuilt it twice, to have a reason for staying."
  :telescope | 2007 => "People have begun to ask if they might look in on someone."
  :telescope | 2017 => "The eyepiece has worn to the shape of your eyebrow."
  :telescope | 2027 => "It sees eight laps. The smallest part of it is still the spyglass."
  :bunting   | 1947 => "A patchwork picnic blanket."
  :bunting   | 1957 => "The moths got the blanket, so Ida cut what was left into triangles."
  :bunting   | 1967 => "There are new flags, cut from your baby clothes and some flour sacks."
  :bunting   | 1977 => "There are new flags, cut from two outfits that the cake never came out of."
  :bunting   | 1987 => "There are new flags, cut from everybody's flared trousers."
  :bunting   | 1997 => "There are new flags, cut from Bruno's aprons."
  :bunting   | 2007 => "There are new flags, cut from Wilf's green shirts, and Zofia's shawl."
  :bunting   | 2017 => "There are new flags, cut from the Captain's flags, and Ida's red dress."
  :bunting   | 2027 => "Nobody ever bought any. Every flag used to be something else."
  :teapot    | 1947 => "Tea for two. They forgot the cups."
  :teapot    | 1957 => "Tea for five, and it's also the baby's bath."
  :teapot    | 1967 => "Narrowly missed by a cherry."
  :teapot    | 1977 => "The Sea was filled with it, in four thousand trips."
  :teapot    | 1987 => "It has never been washed, and Ida says that's the secret."
  :teapot    | 1997 => "It can make tea now without any tea in it."
  :teapot    | 2007 => "Ida shows Wren how to hold it so that it doesn't dribble."
  :teapot    | 2017 => "It dribbles."
  :teapot    | 2027 => "It has been to every party, including one that only two people came to."
  :tortoise  | 1947 => "Newly hatched, he notices a dandelion on the far side of the meadow."
  :tortoise  | 1957 => "He's off. Someone has put a street in the way."
  :tortoise  | 1967 => "There was some sort of crash, but he can't stop now."
  :tortoise  | 1977 => "Settling into his stride."
  :tortoise  | 1987 => "Halfway. He wonders if he went off too fast."
  :tortoise  | 1997 => "Yuki puts him on the map, as a hill."
  :tortoise  | 2007 => "The dancers have a special step for going round him."
  :tortoise  | 2017 => "The final sprint."
  :tortoise  | 2027 => "He has crossed the street, and got his dandelion. It's all right."
  :moon      | 1947 => "A paper lantern, tied to the picnic basket with one of Wilf's knots."
  :moon      | 1957 => "The knot came undone. It hasn't come down."
  :moon      | 1967 => "Still lit. Well, the light is slow to leave."
  :moon      | 1977 => "It raises a tide of half an inch."
  :moon      | 1987 => "People have started to call it the moon."
  :moon      | 1997 => "It swells a little as it rises."
  :moon      | 2007 => "Priya has promised to aim the other way."
  :moon      | 2017 => "The children don't believe that it's paper."
  :moon      | 2027 => "The moon. If you look closely, it has a bit of string hanging from it."
  :street    | 1947 => "Two sets of footprints in the grass."
  :street    | 1957 => "A track, worn by walking round the world to get the baby to sleep."
  :street    | 1967 => "Paved by Wilf. One stone sticks up a bit."
  :street    | 1977 => "Widened, so that two cakes can pass."
  :street    | 1987 => "It has no name, as there's no other to mix it up with."
  :street    | 1997 => "Surveyed at four hundred paces, from here to here."
  :street    | 2007 => "It was made one-way for a week. Nobody was any later."
  :street    | 2017 => "Polished by sixty years of waltzing."
  :street    | 2027 => "It goes all the way round, and it was never planned."
  :meadow    | 1947 => "The whole world, on the first evening that anyone saw it."
  :meadow    | 1957 => "Wilf mows it on Sundays, in one long spiral."
  :meadow    | 1967 => "You once hit a ball for six, and were caught from behind by it."
  :meadow    | 1977 => "The Captain has borrowed some of it."
  :meadow    | 1987 => "The far side is known as Abroad."
  :meadow    | 1997 => "The street agrees never to build on Abroad."
  :meadow    | 2007 => "Wren and Bea camp Abroad, and are home for breakfast."
  :meadow    | 2017 => "The daisies come up through the paving, and are let be."
  :meadow    | 2027 => "It's all still there, under the party."
  :trestle   | 1957 => "Your front door, on trestles. There's no wall to put it in yet."
  :trestle   | 1967 => "A space has been cleared for two cakes."
  :trestle   | 1977 => "Wilf has given in, and made another door."
  :trestle   | 1987 => "The letterbox is handy for crumbs."
  :trestle   | 1997 => "It gains a plank whenever someone stays."
  :trestle   | 2007 => "Most of the children have been found asleep under it."
  :trestle   | 2017 => "It still gets the odd letter."
  :trestle   | 2027 => "Guests often ask why it has a doorknob."
  :fiddle    | 1957 => "Out of its case before Zofia was off the ladder."
  :fiddle    | 1967 => "Some icing gets inside, and sweetens the tone for good."
  :fiddle    | 1977 => "The subject of Mr Grimsby's first letter."
  :fiddle    | 1987 => "The subject of his five hundredth."
  :fiddle    | 1997 => "Under a new chin."
  :fiddle    | 2007 => "It knows one lullaby, which is a polka played slowly."
  :fiddle    | 2017 => "Mr Grimsby has made a request."
  :fiddle    | 2027 => "On warm nights it smells a little of lemon."
  :cake      | 1967 => "One lemon and one chocolate, becoming a single recipe in midair."
  :cake      | 1977 => "Baked on purpose now. It's harder than it looks."
  :cake      | 1987 => "A judge from another world has marked it down for leaning."
  :cake      | 1997 => "It gains a tier every twenty years."
  :cake      | 2007 => "Clementine's first. It's perfect, so something is missing."
  :cake      | 2017 => "Back to its proper angle."
  :cake      | 2027 => "Half lemon, half chocolate and badly bent. It's traditional."
  :ferry     | 1967 => "Its first landing, with a doctor, a baby and a boy with a cake."
  :ferry     | 1977 => "It brings two dancers, and a man who asked them to stop."
  :ferry     | 1987 => "It brings Sam and Priya, who sat well away from the burner."
  :ferry     | 1997 => "It brings a mapmaker, who gave directions."
  :ferry     | 2007 => "The Captain's last crossing. He takes the long way."
  :ferry     | 2017 => "It brings Wren home."
  :ferry     | 2027 => "It sells return tickets, though hardly anybody has used one."
  :bench     | 1977 => "A wedding present, put on the very spot to stop it happening again."
  :bench     | 1987 => "Its plaque says “Look both ways”."
  :bench     | 1997 => "Zofia tries sitting down, and thinks it may catch on."
  :bench     | 2007 => "Repainted. Otto found out first."
  :bench     | 2017 => "Reserved."
  :bench     | 2027 => "An odd place for a bench, right in the middle of the street."
  :pond      | 1977 => "Dug by the Captain, over a long weekend."
  :pond      | 1987 => "A duck has discovered it."
  :pond      | 1997 => "Charted. It's knee deep throughout."
  :pond      | 2007 => "The Captain has launched a fleet."
  :pond      | 2017 => "The duck has heirs."
  :pond      | 2027 => "It would be a pond, if it didn't have a lighthouse."
  :orchard   | 1977 => "Some apples rolled off round the world, and stopped here."
  :orchard   | 1987 => "The trees don't seem to mind being upside down."
  :orchard   | 1997 => "They would say that you are."
  :orchard   | 2007 => "Anyone who runs away from home gets about this far."
  :orchard   | 2017 => "There's cider now, which explains some of the dancing."
  :orchard   | 2027 => "The great tree's children. They didn't fall far, as there isn't any far."
  :fireworks | 1987 => "Priya's suitcase went near the candles."
  :fireworks | 1997 => "On purpose, this time."
  :fireworks | 2007 => "Not a sound. Mr Grimsby finds that he misses it."
  :fireworks | 2017 => "In three-four time."
  :fireworks | 2027 => "Forty years of them, and it all began with luggage."
  :kite      | 1997 => "A birthday present, on its first and only flight."
  :kite      | 2007 => "Higher than it ever flew."
  :kite      | 2017 => "Still climbing, at the speed of a tree."
  :kite      | 2027 => "The longest kite flight on record, if you ask Ravi's mother."
  _          | _    => none
}
