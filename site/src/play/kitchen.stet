// Scene one. A turn or a payoff may be played in any later scene, so none of them says where it is.
import ../script { Cue }
import ../signs { BySign }
import ./notation { say, twist }

pub const cues: List<Cue> = [milk, shed, letter, clock, visit, bicycle, trifle]

const milk = Cue {
  scene: :kitchen,
  direction: "Edith and Walter are at breakfast.",
  on_stage: [:edith, :walter],
  topic: "the milk",
  speech: say("Edith to Walter: We’re out of milk again."),
  part: :fresh(BySign {
    laugh: twist(
      title: "Edith’s milk routine",
      cover: "Out of milk! And me married to a great pudding. Thank you, I’m here till death us do part.",
      turn: "June to Edith: Mother, the milkman’s heard your joke. They had to help him down off the float.",
      payoff: "Walter to Edith: I’ve just got it, Edith. The milk. I’m the pudding. Oh, that’s very good.",
      topper: "A pudding! Because I’m thick, and I sit there steaming. No, wait. Now I’m a bit hurt.",
      details: ["the great pudding", "the milkman’s float", "the pudding"],
    ),
    gasp: twist(
      title: "The vanishing milk",
      cover: "That’s nine pints since Thursday, Walter. And nobody in this house takes milk.",
      turn: "June to Edith: I’ve found the milk bottles, Mother. They lead upstairs, and stop under the attic.",
      payoff: "Vera to Edith: Very well, the milk was me. There’s a calf in your attic. I sent him on ahead.",
      topper: "He was a very small calf when I posted him. Nine pints later, we shall have to take the roof off.",
      details: ["the nine pints", "the milk bottles", "the calf in the attic"],
    ),
    applaud: twist(
      title: "Edith beats the dairy",
      cover: "Yes! They said one family could never drink the dairy dry. I never stopped believing.",
      turn: "June to Edith: The Milk Marketing Board is on the telephone, Mother. They’re asking for your terms.",
      payoff: "Edith to Vera: The dairy surrendered at noon. I’m to have a statue, Vera. In butter.",
      topper: "They’re unveiling it in August. At noon it’s a statue, and by two o’clock it’s a bust.",
      details: ["the dry dairy", "the Milk Marketing Board", "my statue in butter"],
    ),
    sigh: twist(
      title: "Edith and the milkman",
      cover: "He used to leave an extra pint, you know. Arthur. Before they moved him to the Croydon round.",
      turn: "Walter to June: I’ve always known about the milkman. I’d hear her rinsing his bottles. So tenderly.",
      payoff: "Walter to Edith: I can’t be your milkman, Edith. But I have a white coat, and I can be on the step by five.",
      topper: "It’s my umpire’s coat. So if you’re slow getting to the step, I’m afraid I shall give you out.",
      details: ["Arthur’s extra pint", "those tenderly rinsed bottles", "my white coat"],
    ),
    boo: twist(
      title: "Edith’s milk racket",
      cover: "Because I poured it down the sink. And now I shall watch you eat your cornflakes dry.",
      turn: "June to Edith: Mother, the whole street’s had no milk for a week. Why is your apron full of gold tops?",
      payoff: "Edith to Walter: I’ve told the street I’m sorry about the milk. I’m not, but I’ve told them.",
      topper: "I think the street might have believed me, too, if it hadn’t been for the milk moustache.",
      details: ["the dry cornflakes", "that apron full of gold tops", "my apology to the street"],
    ),
  }),
}

const shed = Cue {
  scene: :kitchen,
  on_stage: [:edith, :walter],
  topic: "the shed",
  speech: say("Walter to Edith: I shall be in the shed for most of the morning."),
  part: :fresh(BySign {
    laugh: twist(
      title: "The shed that isn’t there",
      cover: "The shed! Twenty years I’ve been saying that, and we haven’t even got a shed.",
      turn: "Edith to Walter: So what have you been creosoting all these years, Walter, if there’s no shed?",
      payoff: "Walter to Vera: The shed is next door’s, Vera. He brings me tea. Neither of us likes to mention it.",
      topper: "Twenty years of tea! Last Christmas he gave me a key, and we both pretended it was a biscuit.",
      details: ["those twenty years", "all that creosote", "next door’s tea"],
    ),
    gasp: twist(
      title: "What’s in the shed?",
      cover: "Whatever you hear, don’t come in. Especially if it sounds like me asking you to.",
      turn: "Edith to June: The shed’s been ticking again. And last night it was four feet nearer the house.",
      payoff: "Walter to Desmond: The shed is a rocket, my boy. Britain will reach the moon, and it will have a lawnmower.",
      topper: "The Russians may get to the moon first. But they won’t have stripes.",
      details: ["the sounds from the shed", "the ticking shed", "the lawnmower on the moon"],
    ),
    applaud: twist(
      title: "Walter’s expedition",
      cover: "Thank you. Eleven yards, alone, without oxygen. Someone has to be the first.",
      turn: "Edith to Vera: We’ve had a wire about the shed. The Everest people want to know how Walter does it.",
      payoff: "Edith to Walter: The Palace rang. Kneel down, dear, and mind your back. Arise, Sir Walter of the Shed.",
      topper: "I said arise, Sir Walter. Arise. Oh, it’s gone, hasn’t it? Somebody fetch the liniment.",
      details: ["the eleven yards", "the Everest people", "your call from the Palace"],
    ),
    sigh: twist(
      title: "Walter, alone in the shed",
      cover: "I don’t do anything in there. I put out two deckchairs, and hope.",
      turn: "June to Edith: I looked in the shed once. He’d drawn a face on the mower, and was asking about its day.",
      payoff: "Edith to Walter: That second deckchair in the shed, Walter. Is anybody sitting there tomorrow?",
      topper: "I only ask because I’ve seen you put up a deckchair. If you start now, it should be ready by then.",
      details: ["the two deckchairs", "the face on the mower", "that second deckchair"],
    ),
    boo: twist(
      title: "The confiscated footballs",
      cover: "With every ball that’s ever come over our fence. And my good sharp bradawl.",
      turn: "Edith to Walter: There’s a very small boy asking about the shed, Walter. He’s brought a solicitor.",
      payoff: "Walter to Vera: I’ve thrown back all six hundred balls from the shed. Some of those boys are grandfathers.",
      topper: "And one of those grandfathers has just kicked his straight back over. So that’s one.",
      details: ["the good sharp bradawl", "the small boy’s solicitor", "the six hundred balls"],
    ),
  }),
}

const letter = Cue {
  scene: :kitchen,
  direction: "June comes in with the post.",
  on_stage: [:edith, :walter, :june],
  topic: "the letter",
  speech: say("June to Edith: There’s a letter. It’s from Canada."),
  part: :fresh(BySign {
    laugh: twist(
      title: "The knock-knock joke by post",
      cover: "It says “Knock knock.” That’s all. He’s paid airmail.",
      turn: "Walter to June: I’ve cabled Canada to ask who’s there. Ninepence a word, but one has to know.",
      payoff: "Vera to Walter: Canada has cabled the rest of that letter. “Yukon.” Yukon who? “Yukon pay for this cable.”",
      topper: "Yukon! And there’s a postscript, Walter. It says “Knock knock.” We shall have to sell the piano.",
      details: ["the knock by airmail", "my ninepenny cable", "the Yukon cable"],
    ),
    gasp: twist(
      title: "The letter from Canada",
      cover: "But we don’t know anyone in Canada. And Mother, it’s in your handwriting.",
      turn: "Vera to Edith: A letter from Canada, I hear. So she’s found you. I did say to pick a bigger ocean.",
      payoff: "Edith to Walter: The letter’s from my twin. We swapped in 1931 for a dare, and she wants to swap back.",
      topper: "Twenty-six years, and you never noticed the swap. She’s a foot taller, Walter. She plays ice hockey.",
      details: ["the handwriting", "the bigger ocean", "the swap in 1931"],
    ),
    applaud: twist(
      title: "June wins Canada",
      cover: "I’ve won it! Canada! I only had to say why I like gravy, in ten words or fewer.",
      turn: "Walter to June: That letter’s all very well, but if you keep Canada, you’re the one who’ll walk it.",
      payoff: "June to Edith: I’ve answered the letter, and given Canada its freedom. I’ve kept one lake, for best.",
      topper: "It’s only a little lake. Superior, it’s called. I thought it would impress the neighbours.",
      details: ["the ten words on gravy", "Canada’s daily walk", "my one lake"],
    ),
    sigh: twist(
      title: "June’s pen friend",
      cover: "It’s one of mine, sent back. Six years I’ve written to Maureen, and she’s never once replied.",
      turn: "Edith to Vera: June still sends a letter every week. She’s started leaving gaps for Maureen to talk in.",
      payoff: "Desmond to June: About your letters. There’s a Maureen at Canada Villas, round the corner. She’s been frantic.",
      topper: "Six years, by way of Toronto. And you can see Canada Villas from your bathroom. She’s been waving.",
      details: ["Maureen’s silence", "the gaps for Maureen", "Canada Villas"],
    ),
    boo: twist(
      title: "June reads the post",
      cover: "And very dull it is. I steam open all your letters, and take out the nice bits.",
      turn: "Walter to June: Is that why every letter I get from my brother just says “Dear Walter, Yours, Ted”?",
      payoff: "June to Walter: Here are the nice bits from all those letters. It turns out that people are fond of you.",
      topper: "Those are your nice bits, in the egg cup. Mother’s are coming on a lorry.",
      details: ["the steamed-open post", "poor old Ted", "the nice bits"],
    ),
  }),
}

const clock = Cue {
  scene: :kitchen,
  on_stage: [:edith, :walter, :june],
  topic: "the clock",
  speech: say("Walter to June: That clock is five minutes slow."),
  part: :fresh(BySign {
    laugh: twist(
      title: "Walter’s comic timing",
      cover: "Go on, ask me the secret of comedy. No, don’t wait. The answer’s due in five minutes.",
      turn: "Vera to Edith: Is Walter still doing the one about the clock? He did it at Mother’s funeral. It stormed.",
      payoff: "Walter to Desmond: Timing! That’s the secret of comedy. Sorry. That clock’s slower than I thought.",
      topper: "No, no, you’re early! By my timing, that laugh isn’t due until five past.",
      details: ["the secret of comedy", "Mother’s funeral", "my timing"],
    ),
    gasp: twist(
      title: "The missing five minutes",
      cover: "Which means that on the night of the church fête, none of us has an alibi.",
      turn: "Vera to June: Five minutes by that clock. Just time to reach the tombola, and be back with clean shoes.",
      payoff: "Desmond to Walter: I put the clock back, sir. I rigged the tombola. I wanted June to have the bath salts.",
      topper: "Months of planning, for those bath salts. And I still came away with the tin of pilchards.",
      details: ["the night of the fête", "the clean shoes", "the bath salts"],
    ),
    applaud: twist(
      title: "Walter mends the clock",
      cover: "Down from six! Nineteen years’ work with a butter knife, and I couldn’t have done it without you all.",
      turn: "June to Vera: Two men have come from Switzerland about the clock. They’re just standing there, hats off.",
      payoff: "Walter to Edith: Greenwich has seen my clock, and given in. The rest of the country goes back five minutes.",
      topper: "Greenwich was very decent about it. And for five glorious minutes, every train was on time.",
      details: ["the butter knife", "the men from Switzerland", "my victory over Greenwich"],
    ),
    sigh: twist(
      title: "Where the time went",
      cover: "I set it that way when you were born. I thought I’d get five more minutes before you grew up.",
      turn: "June to Edith: I’ve known about the clock since I was seven. It’s why I’m late for everything. I’m helping.",
      payoff: "Walter to June: I’ve put the clock right, June. Go on, grow up. I had my five minutes, and they were lovely.",
      topper: "Mind you, they were the five minutes when you were sick in my hat. But they were lovely.",
      details: ["those five more minutes", "all my years of being late", "my lovely five minutes"],
    ),
    boo: twist(
      title: "Walter, thief of time",
      cover: "I did it so that you’d all miss your buses. I watch from the window. I have a biscuit.",
      turn: "Edith to Vera: Eleven years I’ve run for that bus, because of his clock. In these shoes.",
      payoff: "Edith to Walter: By that clock you owe us fourteen days, Walter. You’ll serve them at a bus stop. In the rain.",
      topper: "And when your fourteen days are up, three buses will come at once. I shall watch. I’ll have a biscuit.",
      details: ["the missed buses", "my poor shoes", "your fourteen days"],
    ),
  }),
}

const visit = Cue {
  scene: :kitchen,
  direction: "Walter goes out. Aunt Vera arrives with a suitcase.",
  on_stage: [:edith, :june, :vera],
  topic: "the visit",
  speech: say("Vera to Edith: I shall only be staying until Thursday."),
  part: :fresh(BySign {
    laugh: twist(
      title: "Vera’s little joke",
      cover: "Thursday! Oh, your face. You’ll notice that I didn’t say which one.",
      turn: "June to Vera: Aunt Vera, there’s a van here for your little visit. Where do you want the harmonium?",
      payoff: "Vera to Walter: I’ve picked my Thursday to leave, Walter. It’s in 1974. Oh, do laugh, you’ve years to.",
      topper: "It’s in the afternoon, so I shall want lunch. And a hand with the harmonium.",
      details: ["that famous Thursday", "the harmonium", "my departure in 1974"],
    ),
    gasp: twist(
      title: "What happens on Thursday?",
      cover: "After Thursday they’ll have stopped watching the ports. Come away from the window.",
      turn: "June to Edith: Aunt Vera’s unpacked for her visit. One nightdress, and eleven passports.",
      payoff: "Vera to Desmond: On Thursday I’m being swapped on a bridge, young man. For three Russians. I held out for three.",
      topper: "They offered two Russians and a ballerina. I said that I would not be given in loose change.",
      details: ["the watch on the ports", "the eleven passports", "the three Russians"],
    ),
    applaud: twist(
      title: "Vera’s farewell tour",
      cover: "Yes, leaving! On time! It’s never been attempted by an aunt, but I’ve been in training.",
      turn: "Edith to June: The council’s heard that Vera goes on Thursday. They’re laying on a band.",
      payoff: "Vera to Walter: I’ve done a practice run for Thursday. I said goodbye and reached the gate in under two hours.",
      topper: "It would have been quicker, but just short of the gate I remembered something about my leg.",
      details: ["the aunt in training", "the council’s band", "my practice run"],
    ),
    sigh: twist(
      title: "Nobody asks Vera to stay",
      cover: "I always say Thursday. I leave a little pause afterwards, in case anyone says “Oh, stay.”",
      turn: "June to Edith: Aunt Vera never unpacks on a visit. She just sits on the suitcase, with her hat on.",
      payoff: "Walter to Vera: About Thursday, Vera. Oh, stay. There. I’ve been practising it on the roses.",
      topper: "It works, too. Not one of those roses has left.",
      details: ["that little pause", "the suitcase", "my practice on the roses"],
    ),
    boo: twist(
      title: "Vera has bought the house",
      cover: "On Thursday it’s you who’ll be leaving. I’ve bought the freehold, dear. Wipe your feet.",
      turn: "Vera to June: When you’re all out on Thursday, I shall knock your bedroom through. Into nothing. For fun.",
      payoff: "Desmond to Vera: You can’t evict them on Thursday. I’ve read the deeds, and you’ve only bought the landing.",
      topper: "It’s a very nice landing. But the stairs are theirs, so I’d think about a rope.",
      details: ["the freehold", "my plans for your bedroom", "your landing"],
    ),
  }),
}

const bicycle = Cue {
  scene: :kitchen,
  on_stage: [:edith, :june, :vera],
  topic: "the bicycle",
  speech: say("June to Vera: Desmond is coming to tea. He’s borrowing a bicycle."),
  part: :fresh(BySign {
    laugh: twist(
      title: "Desmond on a bicycle",
      cover: "Desmond! On a bicycle! He fell off a bench last week, and that was bolted down.",
      turn: "Desmond to Walter: I came by bicycle, sir. Well, by bicycle, hedge and canal.",
      payoff: "Desmond to June: A circus saw me on that bicycle. They’ve offered me ten pounds a week, never to improve.",
      topper: "I was so pleased that I rode a yard in a straight line. The circus has docked me a pound.",
      details: ["the bolted-down bench", "the hedge and the canal", "the circus"],
    ),
    gasp: twist(
      title: "Whose bicycle is it?",
      cover: "A black one, with a wicker basket. Just like the one the vicar had. The day he vanished.",
      turn: "Vera to Desmond: That’s a heavy basket on your bicycle, young man. And just now it said “Amen.”",
      payoff: "Desmond to Edith: The vicar’s in the bicycle basket, and quite well. He just can’t face another harvest festival.",
      topper: "It’s the tinned peaches, he says. He’ll come out of the basket for Advent, if someone will unfold him.",
      details: ["the wicker basket", "that muffled Amen", "the harvest festival"],
    ),
    applaud: twist(
      title: "Desmond’s great ride",
      cover: "And with no stabilisers! The doctors said he never would.",
      turn: "Desmond to Walter: I took a wrong turn on the bicycle, sir, and a lot of Frenchmen gave me a yellow jersey.",
      payoff: "Vera to Desmond: It’s in the evening paper. You and that bicycle have won the Tour de France. Do sit down.",
      topper: "No, of course, you can’t sit down. Not after the whole of France. Somebody fetch him a cushion.",
      details: ["the stabilisers", "the yellow jersey", "the Tour de France"],
    ),
    sigh: twist(
      title: "The bicycle made for two",
      cover: "He had a tandem once. He sold it to buy me a saddle for it.",
      turn: "Desmond to Edith: I still look round on the bicycle, to ask if she’s all right at the back.",
      payoff: "June to Desmond: No more borrowed bicycles. I’ve bought back the tandem. I only had to sell the saddle.",
      topper: "So you’ll steer the tandem, and I’ll stand up at the back. We had better avoid cobbles.",
      details: ["the tandem", "the empty seat at the back", "the saddle"],
    ),
    boo: twist(
      title: "The district nurse’s bicycle",
      cover: "From the district nurse. I held her hat over the canal until she agreed.",
      turn: "Edith to Desmond: The nurse has had no bicycle all day. She’s delivered two babies by shouting.",
      payoff: "June to Vera: I’ve given the nurse her bicycle back. She said I was due an injection. She took a run-up.",
      topper: "The run-up was on the bicycle. From the top of the hill. I shall be taking my meals standing.",
      details: ["the hat over the canal", "the two babies", "the nurse’s run-up"],
    ),
  }),
}

const trifle = Cue {
  scene: :kitchen,
  on_stage: [:edith, :june, :vera],
  topic: "the trifle",
  speech: say("Edith to June: Then I had better make a trifle."),
  part: :fresh(BySign {
    laugh: twist(
      title: "The trifle over the door",
      cover: "And balance it on top of a door. It’s how my mother welcomed your father.",
      turn: "Edith to Desmond: There’s trifle later, Desmond. Do use any door you like. Is that a good suit?",
      payoff: "Walter to Edith: I forgot about the trifle and used that door. Twice in one marriage. It’s still funny.",
      topper: "And I held the ladder while you put it on the door. Is that a cherry in my ear?",
      details: ["the top of the door", "that good suit", "my second trip through that door"],
    ),
    gasp: twist(
      title: "The other trifle",
      cover: "I know. I swore I never would again. Not after what happened to your last young man.",
      turn: "Vera to Desmond: If you’re offered trifle, ask what became of Nigel. And don’t lean over the bowl.",
      payoff: "Edith to June: Nigel’s alive, dear. He had one spoonful of my trifle, saw God, and is a monk in Fife.",
      topper: "Nigel’s taken a vow of silence. But he sends a card every Christmas, with just “Mmm.”",
      details: ["that last young man", "poor Nigel", "the monk in Fife"],
    ),
    applaud: twist(
      title: "Edith’s comeback",
      cover: "That’s right. I’m coming out of retirement. Somebody fetch me the big bowl.",
      turn: "Vera to Walter: The trifle has reached nine layers. She’s had to apply for planning permission.",
      payoff: "Desmond to Edith: I’ve been to the top of your trifle. One can see three counties. It’s a masterpiece.",
      topper: "It’s four counties when it wobbles.",
      details: ["the big bowl", "the nine layers", "the view of three counties"],
    ),
    sigh: twist(
      title: "Grandmother’s recipe",
      cover: "It never tastes like my mother’s. She was telling me the last ingredient when the train pulled out.",
      turn: "Edith to Vera: I ran beside that train for the trifle, Vera. All I heard was “Sh.” I thought she wanted quiet.",
      payoff: "Vera to Edith: Sherry, Edith. Your mother’s trifle. It was sherry. With your mother it was always sherry.",
      topper: "She wasn’t even meant to be on that train. She’d followed the sherry into the buffet car.",
      details: ["the last ingredient", "my run beside that train", "the sherry"],
    ),
    boo: twist(
      title: "The trifle with sprouts in",
      cover: "With a layer of sprouts. And he’ll be far too polite to stop.",
      turn: "Desmond to Edith: I had a taste of the trifle. How unusual, the little green… Yes. Yes, I’d love some more.",
      payoff: "June to Edith: We’ve had a vote, Mother. You’re to finish the trifle yourself. Here’s the big spoon.",
      topper: "Every last sprout, Mother. And we’ve had another vote. You’re sleeping with the window open.",
      details: ["the layer of sprouts", "the little green things", "the big spoon"],
    ),
  }),
}
