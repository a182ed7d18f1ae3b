// Scene two. A callback may come before or after its topic's payoff, so it has to suit both.
import ../script { Cue }
import ../signs { BySign }
import ./notation { say, twist }

pub const cues: List<Cue> = [marrow, shed, bank, cat, visit, cardigan, bicycle, proposal]

const marrow = Cue {
  scene: :garden,
  direction: "Walter is showing Desmond the vegetables.",
  on_stage: [:walter, :desmond],
  topic: "the marrow",
  speech: say("Desmond to Walter: That’s a very large marrow, Mr. Tebbutt."),
  part: :fresh(BySign {
    laugh: twist(
      title: "Desmond’s saucy remark",
      cover: "As the actress said to the… I’m so sorry. I don’t know where that came from. I’m a Methodist.",
      turn: "Vera to Desmond: I heard about the marrow. Disgusting. What did the bishop say back?",
      payoff: "Vera to Desmond: Your marrow joke is wrong, by the way. I was that actress, and it was a leek.",
      topper: "And he was only a curate at the time. It was the leek that got him promoted.",
      details: ["the actress", "the bishop", "the leek"],
    ),
    gasp: twist(
      title: "What’s under the marrow?",
      cover: "And growing on the one patch that’s been freshly dug. Six feet by two.",
      turn: "Edith to Walter: You put that marrow in at three in the morning, Walter. You wore a black tie.",
      payoff: "Walter to June: It’s your violin under the marrow, June. I’d do it again. No jury would convict me.",
      topper: "I didn’t even have to dig. When they heard that it was the violin, the whole street brought spades.",
      details: ["the freshly dug patch", "your black tie", "the violin"],
    ),
    applaud: twist(
      title: "The champion marrow",
      cover: "The largest in England, I should say. May I shake its hand? May I call it sir?",
      turn: "Edith to Walter: There’s a coach party for the marrow, dear. Some of them have come on their knees.",
      payoff: "June to Walter: The by-election result is in, Dad. The marrow has taken Surbiton.",
      topper: "It just lies there and says nothing. Surbiton thinks it’s the best member they’ve ever had.",
      details: ["England’s largest marrow", "the coach party", "the Surbiton by-election"],
    ),
    sigh: twist(
      title: "Desmond’s father’s marrows",
      cover: "My father grew marrows. He had a photograph of one in his wallet. There wasn’t room for me.",
      turn: "Desmond to Edith: Father used to tuck the marrow in at night. I’d listen to the story through the fence.",
      payoff: "Walter to Desmond: I’d take you over a marrow any day, my boy. Over most vegetables, in fact.",
      topper: "I say most vegetables. I won’t lie to you, Desmond, there’s a runner bean that I’m very close to.",
      details: [
        "the marrow in the wallet",
        "the story through the fence",
        "your lead over the vegetables",
      ],
    ),
    boo: twist(
      title: "The marrow protection racket",
      cover: "It would be a pity if anything happened to it. Shall we say five shillings a week?",
      turn: "Walter to Edith: He wants money for the marrow. I found a courgette’s head on my pillow.",
      payoff: "Edith to Desmond: You can’t threaten the marrow now, Desmond. That was it in the sandwiches.",
      topper: "And you had four of those sandwiches. So by my reckoning, you owe yourself five shillings.",
      details: ["the five shillings", "the courgette’s head", "the sandwiches"],
    ),
  }),
}

const shed = Cue {
  scene: :garden,
  on_stage: [:walter, :desmond],
  topic: "the shed",
  speech: say("Walter to Desmond: I’d show you the shed, but it’s in rather a state."),
  part: :callback(
    wordings: BySign {
      laugh: "I’d show you the shed, only we haven’t got one. No, not that. Don’t look at that.",
      gasp: "Keep well back from the shed. If it starts counting, lie flat.",
      applaud: "That’s the shed. I reached it at ten past nine, and planted a flag. One doesn’t like to boast.",
      sigh: "That’s my shed. You could come in some time, if you liked. No. No, you’ll be busy.",
      boo: "That hissing from the shed? It’s only the footballs going down. I find it restful.",
    },
    details: BySign {
      laugh: "the shed we haven’t got",
      gasp: "the counting in the shed",
      applaud: "my flag",
      sigh: "your busy life",
      boo: "the hissing footballs",
    },
  ),
}

const bank = Cue {
  scene: :garden,
  on_stage: [:walter, :desmond],
  topic: "the bank",
  speech: say("Desmond to Walter: I’ve been offered a position at the bank."),
  part: :fresh(BySign {
    laugh: twist(
      title: "Desmond’s position",
      cover: "The position is “outside.” They were very firm about it.",
      turn: "Walter to Desmond: This bank of yours. I suppose they lost interest? Oh, I say. I’ve done one too.",
      payoff: "Desmond to Edith: The bank’s promoted me, Mrs. Tebbutt. I’m to be outside the head office.",
      topper: "It’s a much better class of rain at head office. And in ten years, I could have the awning.",
      details: ["the position outside", "the lost interest", "the head office"],
    ),
    gasp: twist(
      title: "The bank job",
      cover: "It’s just the one night. They asked if I had my own stocking.",
      turn: "Edith to Vera: That bank has given Desmond a drawing of the floor. Why would a clerk need the drains?",
      payoff: "Vera to Desmond: The bank job’s off, Fingers. Yes, it’s me. You’ve only ever known me as Mr. Big.",
      topper: "It was to have been Mrs. Big, but nobody asked me. And I’ll have my stocking back, Fingers.",
      details: ["the stocking", "the drawing of the drains", "Mr. Big"],
    ),
    applaud: twist(
      title: "Desmond’s rapid rise",
      cover: "Thank you. I only went in to use the pen, and they liked the way I put it back.",
      turn: "Edith to Desmond: The bank rang while you were standing there. You’ve been promoted twice.",
      payoff: "June to Walter: Look at the new five-pound note, Dad. The bank’s got Desmond’s ears exactly.",
      topper: "They’ve had to make the note wider. It’s the first fiver that you can pick up by the ears.",
      details: ["the bank’s pen", "your two promotions", "the five-pound note"],
    ),
    sigh: twist(
      title: "Desmond’s dancing days",
      cover: "So that’s the end of the ballet. I’ve handed in my tights.",
      turn: "Desmond to June: The bank has a rail along the counter. It’s just the right height. I try not to look.",
      payoff: "Walter to Desmond: Hang the bank. Push back the sofa, lad, and give us your swan.",
      topper: "Mind the standard lamp. Oh, lovely. Is the swan meant to be dying, or have you caught your shin?",
      details: ["the handed-in tights", "the rail along the counter", "your swan"],
    ),
    boo: twist(
      title: "Desmond forecloses",
      cover: "In the Widows and Orphans department. We make them.",
      turn: "Desmond to Vera: The bank let me repossess a rocking horse on Friday. It was still being rocked.",
      payoff: "Desmond to June: I’ve left the bank. The orphans have bought it, and they remember me.",
      topper: "I had to hand in my keys to the new chairman. He was on the rocking horse.",
      details: ["the Widows and Orphans", "the rocking horse", "the orphans’ takeover"],
    ),
  }),
}

const cat = Cue {
  scene: :garden,
  direction: "Edith and Vera come out for some air.",
  on_stage: [:edith, :walter, :desmond, :vera],
  topic: "the cat",
  speech: say("Vera to Walter: Next door’s cat is on the wall again."),
  part: :fresh(BySign {
    laugh: twist(
      title: "The cat does impressions",
      cover: "Doing its impression of you, Walter. Look, it’s even got the little cough.",
      turn: "June to Walter: Hello, Dad. Oh! Then who have I been talking to on the wall?",
      payoff: "Edith to Walter: The cat’s got a summer season at Blackpool, as you. I’ve bought tickets for us both.",
      topper: "I did ask if you could understudy at Blackpool. They said that you weren’t convincing.",
      details: ["the little cough", "my talk with the wall", "the season at Blackpool"],
    ),
    gasp: twist(
      title: "The cat that came back",
      cover: "The same cat, Walter. The one we went to the funeral of.",
      turn: "June to Edith: That cat’s in Grandmother’s wedding picture. At the back. Looking at its watch.",
      payoff: "Walter to Vera: There are nine cats, Vera. They work shifts. It’s a pension fraud.",
      topper: "I twigged when I saw two of them changing shifts. One had a little flask.",
      details: ["the cat’s funeral", "the wedding picture", "the pension fraud"],
    ),
    applaud: twist(
      title: "The cat’s return to the wall",
      cover: "After that fall, they said it would never climb again. Bravo, Tiddles. Bravo.",
      turn: "Desmond to Vera: The cat’s going for the gatepost. Without a net. I can’t watch.",
      payoff: "June to Vera: The cat’s made it to the chimney! It thanked its mother, and was sick.",
      topper: "Down the chimney, I’m afraid. So nobody light the fire.",
      details: ["Tiddles and that fall", "the gatepost", "the ascent of the chimney"],
    ),
    sigh: twist(
      title: "Vera and the cat",
      cover: "It comes for anyone but me. I’ve carried a sardine in this handbag since the war.",
      turn: "Vera to June: The cat looked at me once, in 1952. But there was a pigeon behind me.",
      payoff: "Vera to Edith: Nobody move. The cat came in just now, and it leaned on me. On purpose.",
      topper: "It leaned! And then I opened my handbag for the sardine, and we both had to go out for some air.",
      details: ["the sardine", "the pigeon", "that one little lean"],
    ),
    boo: twist(
      title: "Vera wants a new collar",
      cover: "Just the shade I want for a collar. Here, puss. Here, size twelve.",
      turn: "Edith to Vera: Vera, I saw you. You were holding buttons up against that cat.",
      payoff: "Desmond to Vera: The cat’s quite safe, and it’s got your hat. It says it will make a nice pair of gloves.",
      topper: "Two pairs of gloves, in fact. Well, it’s got the feet for it.",
      details: ["the size twelve collar", "those buttons", "the pair of gloves"],
    ),
  }),
}

const visit = Cue {
  scene: :garden,
  direction: "June joins them.",
  on_stage: [:edith, :walter, :june, :desmond, :vera],
  topic: "the visit",
  speech: say("Edith to Vera: I’ve aired the spare bed for you, Vera."),
  part: :callback(
    wordings: BySign {
      laugh: "I’ve aired the spare bed until Thursday. “Thursday!” Oh, don’t, Vera, I’ve got a stitch.",
      gasp: "I’ve aired the spare bed until Thursday, Vera. There was a man under it, taking notes.",
      applaud: "I’ve told the neighbours that you go on Thursday, Vera. Mrs. Pike has started the bunting.",
      sigh: "I’ve taken down the calendar in the spare room, Vera, so you needn’t look at Thursday.",
      boo: "After what you threatened for Thursday, Vera, I’ve aired your bed. In the pond.",
    },
    details: BySign {
      laugh: "my stitch",
      gasp: "the man under the bed",
      applaud: "Mrs. Pike’s bunting",
      sigh: "the spare room calendar",
      boo: "your bed in the pond",
    },
  ),
}

const cardigan = Cue {
  scene: :garden,
  direction: "Walter and Vera go indoors.",
  on_stage: [:edith, :june, :desmond],
  topic: "the cardigan",
  speech: say("Edith to June: Take my cardigan, dear. It’s turning chilly."),
  part: :fresh(BySign {
    laugh: twist(
      title: "The three-armed cardigan",
      cover: "Use whichever two sleeves you like. I was listening to a thriller, and lost count.",
      turn: "Desmond to June: Is anyone using the third sleeve of that cardigan? Only I’d be honoured.",
      payoff: "Vera to Edith: I’ve found a fourth sleeve on that cardigan. Congratulations, you’ve knitted for a pony.",
      topper: "No, wait, here’s a fifth. Well, the pony will want somewhere for its tail. Was it a very long thriller?",
      details: ["the choice of sleeves", "the third sleeve", "the pony"],
    ),
    gasp: twist(
      title: "The code in the cardigan",
      cover: "And if anything should happen to me, read the left cuff. Backwards.",
      turn: "Desmond to June: I did Morse in the Scouts, June. Your mother’s cardigan says “under the stairs.”",
      payoff: "June to Edith: We followed the cardigan, Mother. Four thousand pounds under the stairs. All from bingo?",
      topper: "We’d have found your bingo money sooner, but you dropped a stitch. We’ve been looking under the stars.",
      details: ["the left cuff", "the Morse code", "your bingo money"],
    ),
    applaud: twist(
      title: "The handing down of the cardigan",
      cover: "Yes, it’s time. My mother wore it, and hers before her. You’re ready.",
      turn: "June to Desmond: It’s the cardigan, Desmond. I can feel its power. I know where everyone’s left their glasses.",
      payoff: "June to Walter: Feet off the furniture, Dad. Good heavens, he did it. Long live the cardigan.",
      topper: "Look, they’ve all lifted their feet. The whole front row. Somebody tell me how to switch it off.",
      details: ["the mothers who wore it", "everyone’s glasses", "Dad’s feet"],
    ),
    sigh: twist(
      title: "The last cardigan",
      cover: "It’s the last time I’ll get to say that. Soon you’ll be chilly somewhere else.",
      turn: "June to Desmond: I’m boiling in this cardigan. I’ve been boiling for twenty years. It makes her so happy.",
      payoff: "June to Edith: Wherever I live, Mother, I’ll ring at six, and you can tell me to take a cardigan.",
      topper: "Even from the Sahara. I’ll ring at six, and you can ask if I’ve aired the camel.",
      details: ["a chilly future", "my twenty years of boiling", "our call at six"],
    ),
    boo: twist(
      title: "The itching cardigan",
      cover: "I knitted it from wire wool. Let’s see anybody put an arm round you in that.",
      turn: "Desmond to June: I only brushed against your cardigan, and it’s taken the face off my watch.",
      payoff: "Walter to Edith: No more wire cardigans, Edith. I’ve put that one to the saucepans. They’ve come up lovely.",
      topper: "I can see my face in those saucepans. In one of them, I can see right through to the lino.",
      details: ["the wire wool", "the face of my watch", "the saucepans"],
    ),
  }),
}

const bicycle = Cue {
  scene: :garden,
  direction: "Edith leaves the young people alone.",
  on_stage: [:june, :desmond],
  topic: "the bicycle",
  speech: say("June to Desmond: You’ve still got your bicycle clips on."),
  part: :callback(
    wordings: BySign {
      laugh: "There’s still some hedge in your bicycle clips. No, leave it, I want to show people.",
      gasp: "Those are the vicar’s bicycle clips, Desmond. They’ve got little crosses on.",
      applaud: "You’ve still got your bicycle clips on. Don’t ever wash them. The museum’s been asking.",
      sigh: "You’ve brought two pairs of bicycle clips. Oh, Desmond. You still carry mine.",
      boo: "I see you got the nurse’s bicycle clips too. Good. I told her I’d be back for the bell.",
    },
    details: BySign {
      laugh: "the hedge in your clips",
      gasp: "the little crosses",
      applaud: "your unwashed clips",
      sigh: "the two pairs of clips",
      boo: "the nurse’s bell",
    },
  ),
}

const proposal = Cue {
  scene: :garden,
  direction: "Desmond takes a deep breath.",
  on_stage: [:june, :desmond],
  topic: "the proposal",
  speech: say("Desmond to June: June, will you marry me?"),
  part: :fresh(BySign {
    laugh: twist(
      title: "The joke proposal",
      cover: "Ha. Yes. Ha ha. Imagine! I bought a ring and everything. That’s how good a joke it is.",
      turn: "June to Desmond: “Marry me!” Oh, that’s priceless. And you’ve even got real tears going.",
      payoff: "June to Desmond: Let’s see how far the joke will go. Book a church. I can keep a straight face for fifty years.",
      topper: "We’ll have three children, as a running gag. And in fifty years I’ll say “Had you going.”",
      details: ["the ring", "your real tears", "our fifty years"],
    ),
    gasp: twist(
      title: "Why the hurry to marry?",
      cover: "By Monday, if possible. I’m told that a wife can’t be made to give evidence.",
      turn: "June to Desmond: Before I answer, Desmond. Why does this ring say “Exhibit B”?",
      payoff: "Desmond to June: I’ll tell you why I proposed. It’s a library book, June. It was due back in 1946.",
      topper: "Eleven years at tuppence a week! And the book’s called “Improve Your Memory.”",
      details: ["the wife’s evidence", "Exhibit B", "the library book"],
    ),
    applaud: twist(
      title: "Desmond gets to the end of it",
      cover: "I said it! All five words, in order! Last time I panicked, and bought your father’s ladder.",
      turn: "June to Desmond: That was the finest proposal I ever heard. Encore! Do the middle bit again.",
      payoff: "Walter to Desmond: They’re putting up a plaque where you proposed. You may have her, and keep the ladder.",
      topper: "You’ll have to lend me the ladder back, mind. I’m the one who’s putting up the plaque.",
      details: ["those five words", "the middle bit", "the plaque"],
    ),
    sigh: twist(
      title: "The doomed proposal",
      cover: "No, don’t answer. I know it can never be. You live here, and I’m two stops further on.",
      turn: "June to Desmond: If only we could marry. But you’d have to change at Clapham. We’ll always have the garden.",
      payoff: "Desmond to June: I shall propose every Saturday, June, and miss the last train. It’s all we can hope for.",
      topper: "It’s not easy to miss, the last train. It waits for me. I have to hide behind the chocolate machine.",
      details: ["those two stops", "the change at Clapham", "the last train"],
    ),
    boo: twist(
      title: "Desmond the fortune hunter",
      cover: "For your Post Office savings, naturally. Eleven pounds four shillings, and all of it mine!",
      turn: "June to Desmond: You’d marry me for my money? You cad. And I thought the moustache was just a moustache.",
      payoff: "June to Desmond: I’ve spent my fortune, Desmond. On a solicitor. He’s very nice, and I’m marrying him.",
      topper: "The solicitor charged me six and eight to propose. But he did put it in writing.",
      details: ["the Post Office savings", "that moustache", "my nice solicitor"],
    ),
  }),
}
