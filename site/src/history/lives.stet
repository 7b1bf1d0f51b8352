// What each person was doing at each of their parties.
import ./cast { Person }

pub table line(person: Person, year: Int) -> Str? {
  :you     | 1957 => "Six weeks old, and held up to the eyepiece. You see a picnic, and fall asleep."
  :you     | 1967 => "You stand on a crate to look at a baby, and miss the best crash of the century."
  :you     | 1977 => "You have grown your hair, and mean to leave. Every road leads back here."
  :you     | 1987 => "Someone in the street is waving at you. You will look round in a minute."
  :you     | 1997 => "You've just seen how long Sam stood there waving. You have gone pink."
  :you     | 2007 => "Your father has been gone eight years. From here you can still see him dancing."
  :you     | 2017 => "You come up to watch your mother pour the tea. You have found the thin patch."
  :you     | 2027 => "Seventy, and still looking. In ten years you'll see this, so stand up straight."
  :ida     | 1947 => "She knows how slow the light is here. So she waves, in case you're ever looking."
  :ida     | 1957 => "She holds you up to the telescope. “Look, that's us. That's before you.”"
  :ida     | 1967 => "She saw it coming, she always said, and chose not to shout."
  :ida     | 1977 => "First on the floor when the new dance teachers ask for volunteers."
  :ida     | 1987 => "She told the telescope mender to come on party night. Nothing was broken."
  :ida     | 1997 => "Fifty years on from the picnic, and she still leads."
  :ida     | 2007 => "She pours two cups out of habit, and waves, in case you're looking."
  :wilf    | 1947 => "He says it would be a nice spot for a house, and throws his apple core away."
  :wilf    | 1957 => "He built the balcony first, because Ida asked. The walls can wait."
  :wilf    | 1967 => "He laid the paving stone that Otto has just tripped on, and will never admit it."
  :wilf    | 1977 => "He has been volunteered."
  :wilf    | 1987 => "He is telling anyone who'll listen that he planted the tree on purpose."
  :wilf    | 1997 => "One more waltz. He has very nearly got the hang of it."
  :sam     | 1987 => "Off the ferry to mend a telescope, for one night only, and waving up at its owner."
  :sam     | 1997 => "Holding Wren, and thinking of unpacking."
  :sam     | 2007 => "Sam polishes the lens before each party, and never asks what you see."
  :sam     | 2017 => "Dancing with Wren, who is home from a much bigger world."
  :sam     | 2027 => "The same spot and the same wave. Come down, there's cake."
  :wren    | 1997 => "Your daughter, at her first party. She has your ears."
  :wren    | 2007 => "She and Bea have run round the world eleven times since tea."
  :wren    | 2017 => "She has been to a world with a horizon, and didn't care for it."
  :wren    | 2027 => "Waiting for you to finish, so that she can carry Dot up to the eyepiece."
  :dot     | 2027 => "Your granddaughter. Her streamer starts tonight, and her turn is next."
  :bruno   | 1957 => "He has climbed over from the next world with a daughter and a case of flour."
  :bruno   | 1967 => "That was three days' work, and eleven lemons."
  :bruno   | 1977 => "He has forgiven Otto, now that the ruined cake is his best seller."
  :bruno   | 1987 => "Retired, he says, and still wearing the hat."
  :mabel   | 1957 => "The baker's girl, just arrived. She never looks where she's going."
  :mabel   | 1967 => "She rounds the corner with three tiers of lemon sponge, and meets Otto at speed."
  :mabel   | 1977 => "They have named the baby after the only fruit that wasn't involved."
  :mabel   | 1987 => "Twenty years on, she maintains that she had right of way."
  :mabel   | 1997 => "They dance every year. The others give them plenty of room."
  :mabel   | 2007 => "She has handed over the bakery, and all but one line of the recipe."
  :mabel   | 2017 => "She sits where it happened. There's still a chocolate stain on her best shoes."
  :mabel   | 2027 => "Ask how she met Otto, and she'll only say that it was a waste of good cake."
  :otto    | 1967 => "Four minutes off the ferry, with a chocolate cake to deliver. He delivers it to Mabel."
  :otto    | 1977 => "He stayed to help clear up. That was ten years ago."
  :otto    | 1987 => "Twenty years on, he maintains that he signaled."
  :otto    | 1997 => "He still isn't allowed to carry anything."
  :otto    | 2007 => "It has occurred to him that someone, somewhere, is still waiting for that cake."
  :otto    | 2017 => "His knees have retired. He holds her hand through the fast ones."
  :otto    | 2027 => "He says that Mabel knocked him off his feet. People think it's a figure of speech."
  :clem    | 1977 => "Mabel and Otto's baby. She is carried very, very carefully."
  :clem    | 1987 => "She stands guard by the cake, and directs the traffic."
  :clem    | 1997 => "She has sworn never to fall for anyone off the ferry. Here comes the ferry."
  :clem    | 2007 => "The baker now, with Pip on her arm and flour on Pip."
  :clem    | 2017 => "She has worked out the missing line of the recipe. It says “run”."
  :clem    | 2027 => "She can see just what is about to happen to Pip, and chooses not to shout."
  :yuki    | 1997 => "Sent to map the whole world. He has allowed a week."
  :yuki    | 2007 => "The map took an afternoon. He's still checking the part round the bakery."
  :yuki    | 2017 => "He dances with Clementine in an exact square."
  :yuki    | 2027 => "He has plotted his son's course, and Noor's, and is getting a cloth."
  :pip     | 2007 => "Clementine's baby. He has already dropped a bun."
  :pip     | 2017 => "He has his grandmother's speed, and his grandfather's steering."
  :pip     | 2027 => "Trusted with a sponge for the first time. He's sure that he has right of way."
  :noor    | 2027 => "Four minutes off the ferry, with a large jelly to deliver. She's in a hurry."
  :zofia   | 1957 => "She heard there was a party with no band, and brought a ladder and a fiddle."
  :zofia   | 1967 => "She doesn't miss a note, and later calls the tune “Mind the Cake”."
  :zofia   | 1977 => "The doctor's boy won't stop hitting that drum, so she has put him in the band."
  :zofia   | 1987 => "She gives Kofi lessons on Tuesdays, and tells him he's hopeless. He isn't."
  :zofia   | 1997 => "She has given Kofi the fiddle. So this is what it sounds like from the front."
  :abena   | 1967 => "The new doctor, with a bag, a baby and, already, two patients."
  :abena   | 1977 => "She asks the new neighbor to dance. He says certainly not."
  :abena   | 1987 => "She asks Mr Grimsby to dance. He says no."
  :abena   | 1997 => "She asks Mr Grimsby to dance. He says not in these shoes."
  :abena   | 2007 => "She doesn't ask. It's the worst evening of his life."
  :abena   | 2017 => "He asked. She made him wait for a whole chorus."
  :abena   | 2027 => "She prescribes one waltz a year, and takes it herself."
  :kofi    | 1967 => "Born on the ferry, and howling in perfect time."
  :kofi    | 1977 => "He has a drum, and everybody knows it."
  :kofi    | 1987 => "Still on the drum, and watching Zofia's fingers."
  :kofi    | 1997 => "His first night on the fiddle. Zofia says that it could be worse, and cries."
  :kofi    | 2007 => "He plays softly this year, because of the baby."
  :kofi    | 2017 => "He plays Zofia's tunes with her mistakes left in."
  :kofi    | 2027 => "He gives Esi lessons on Tuesdays, and tells her she's wonderful."
  :esi     | 2007 => "Kofi and Priya's baby, kicking on the off beat."
  :esi     | 2017 => "She has found the drum, which was very well hidden."
  :esi     | 2027 => "Still on the drum, and watching her father's fingers."
  :captain | 1967 => "He brings in the first ferry, and starts on a lighthouse. There is no sea."
  :captain | 1977 => "Tired of the remarks, he has dug a sea."
  :captain | 1987 => "Twenty years without a shipwreck. He takes the credit."
  :captain | 1997 => "He salutes the kite as it goes down."
  :captain | 2007 => "He has left the lighthouse to the street, and the sea to the duck."
  :grimsby | 1977 => "He has moved here for the peace and quiet, and arrived on party night."
  :grimsby | 1987 => "He has only come out to complain about the noise."
  :grimsby | 1997 => "He has only come out to complain. His foot is tapping by itself."
  :grimsby | 2007 => "He has bought new shoes, and nobody has asked him anything."
  :grimsby | 2017 => "Dancing. He wishes it noted that the music is still too loud."
  :grimsby | 2027 => "He has written to complain that the party ends too early."
  :lola    | 1977 => "On a world tour with Mateo. This one takes them nine minutes."
  :lola    | 1987 => "They're building a dance hall, though it has never once rained on the party."
  :lola    | 1997 => "Sitting one out for the first time in her life, with Bea."
  :lola    | 2007 => "She has taught the whole street to tango, but for one."
  :lola    | 2017 => "She gave Mr Grimsby nine years of secret lessons, and has told everyone."
  :lola    | 2027 => "The same red dress, and only slightly slower."
  :mateo   | 1977 => "He carries Lola's shoes. That case is only the left ones."
  :mateo   | 1987 => "He lost their tickets home ten years ago. They're in his hat."
  :mateo   | 1997 => "He is dancing alone, to make the baby laugh."
  :mateo   | 2007 => "He has confessed about the tickets. Lola put them there."
  :mateo   | 2017 => "He still does the dip, with a day's notice."
  :mateo   | 2027 => "Fifty years into the world tour, and in no rush to move on."
  :bea     | 1997 => "Lola and Mateo's baby, born in the same week as Wren."
  :bea     | 2007 => "She's chasing Wren, or else Wren is chasing her. On this world it's hard to say."
  :bea     | 2017 => "To her parents' grief, she has become an accountant. It comes out at parties."
  :bea     | 2027 => "She is dancing alone, to make Wren's baby laugh."
  :priya   | 1987 => "Just landed, with a baby and a suitcase that mustn't go near the candles."
  :priya   | 1997 => "She did say not near the tree."
  :priya   | 2007 => "She has invented a silent firework, so as not to wake Esi."
  :priya   | 2017 => "She times her rockets to Kofi's fiddle. That's how they got talking."
  :priya   | 2027 => "She likes to think that every rocket she ever lit is still going off somewhere."
  :ravi    | 1987 => "Priya's baby, staring at the sky."
  :ravi    | 1997 => "He has had the kite for six minutes."
  :ravi    | 2007 => "He has grown, and come back for the kite. But the tree has grown too."
  :ravi    | 2017 => "He has bought a ladder. The tree has grown again."
  :ravi    | 2027 => "He has founded a fire brigade, for the longer ladder. Next year, surely."
  _        | _    => none
}
