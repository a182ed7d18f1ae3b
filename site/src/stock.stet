// The company's stock twists, for a sign that opens a thread on a line with no twists of its own.
// In a new show that's a callback whose topic was let pass. In an old show it's any callback or
// ad-lib, whose topic may mean something already. So these are about the remark and whoever made
// it, and never undo the topic's own twist.
import ./script { Speech, Twist, say }
import ./signs { Sign }

// The payoff comes from whoever the remark was made to, and the detail is the payoff's.
data Routine { title: Text, cover: Text, payoff: Text, detail: Text }

fn routine(title: Str, cover: Str, payoff: Str, detail: Str) -> Routine {
  Routine { title, cover, payoff, detail }
}

// `used` is how many stock twists this sign has had, so that none comes round again too soon.
pub fn twist(sign: Sign, speech: Speech, topic: Str, used: Size) -> Twist {
  // It costs just one line, which the listener says back to the speaker.
  claim result.turn is none
  claim result.payoff.speaker == speech.listener and result.payoff.listener == speech.speaker

  name = speech.speaker.called
  routines = match sign {
    :laugh => jokes(name, topic)
    :gasp => clues(name, topic)
    :applaud => triumphs(name, topic)
    :sigh => heartaches(name, topic)
    :boo => outrages(name, topic)
  }

  Routine { title, cover, payoff, detail } = routines[used % routines.size]
  Twist { title, cover, payoff: say(speech.listener, speech.speaker, payoff, detail) }
}

fn jokes(name: Str, topic: Str) -> List<Routine> {
  [
    routine(
      "{name} tries the halls",
      "It’s the way I tell them. I’ve often thought I should go on the halls.",
      "The Palladium rang. They’ll take your bit about {topic}, between the seal and the juggler.",
      "the seal and the juggler",
    ),
    routine(
      "{name}’s cracker joke",
      "I got that out of a cracker. I’ve been steering the conversation round to it since Christmas.",
      "I’ve found the rest of that cracker. After the joke about {topic}, you’re to wear the hat.",
      "the paper hat",
    ),
    routine(
      "{name}’s double meaning",
      "If you know what I mean. And I can see that some of you do.",
      "I asked a sailor what you meant about {topic}. He had to go and lie down.",
      "that poor sailor",
    ),
    routine(
      "{name}’s Churchill",
      "That was my Winston Churchill. It’s better with the cigar.",
      "Mr. Churchill has heard your piece about {topic}. He’s now doing you at parties.",
      "Mr. Churchill’s party piece",
    ),
    routine(
      "{name} wins a bet",
      "I was bet a shilling that I couldn’t say that with a straight face.",
      "Here’s your shilling for {topic}. Double or quits if you’ll say it to a bishop.",
      "your double or quits",
    ),
    routine(
      "{name} the ventriloquist",
      "And did you notice? I was drinking a glass of water the whole time.",
      "I’ve tried your trick, with {topic} and the glass of water. I very nearly drowned.",
      "the glass of water",
    ),
    routine(
      "{name}’s funny face",
      "It’s not the words, it’s the face I do. I only hope that the wind doesn’t change.",
      "You know the face you pulled over {topic}? I’m afraid the wind has changed.",
      "the change in the wind",
    ),
    routine(
      "{name} explains the joke",
      "It works on three levels. I’ll draw you a diagram.",
      "I’ve been through your diagram of {topic}, and I’m ready now. Ha.",
      "your diagram",
    ),
  ]
}

fn clues(name: Str, topic: Str) -> List<Routine> {
  [
    routine(
      "{name} knows too much",
      "And how could I possibly know that? Unless… No. Forget that I spoke.",
      "I know how you knew about {topic}. There’s an ear-shaped mark on every door in this house.",
      "the ear-shaped marks",
    ),
    routine(
      "{name}’s password",
      "That was the password. You’re meant to say “The geese fly low over Woking.”",
      "About {topic}: the geese fly low over Woking. There. Now may I have the microfilm?",
      "the microfilm",
    ),
    routine(
      "{name}’s accent slips",
      "Ach. Did my accent slip just zen? Just then. Just then.",
      "I heard your accent slip over {topic}. Welcome home, Your Imperial Highness.",
      "your Imperial accent",
    ),
    routine(
      "{name} has said this before",
      "Those very words. I said them once before, on the night that the pier burned down.",
      "I’ve looked into {topic} and the pier. You’re cleared. You were burning down the bandstand.",
      "the bandstand",
    ),
    routine(
      "Someone is listening to {name}",
      "Keep smiling. I only said that because the hatstand is listening.",
      "You were right to be careful over {topic}. I’ve had the hatstand arrested.",
      "the hatstand’s arrest",
    ),
    routine(
      "{name}’s missing years",
      "Wait. It’s all coming back. The fog. The lighthouse. The tuba!",
      "Since {topic} jogged your memory, I’ve rung the lighthouse. They’d like their tuba back.",
      "the lighthouse tuba",
    ),
    routine(
      "{name} and the fortune teller",
      "Just as the fortune teller said I would. That’s two signs. There’s only the goose to come.",
      "First {topic}, and now a goose has called. It’s all right. It had the wrong house.",
      "the goose",
    ),
    routine(
      "Is that really {name}?",
      "At least, that’s what the real {name} would say. Which I am.",
      "I’ve known since {topic} that you’re an impostor. Stay on. We prefer you.",
      "our impostor",
    ),
  ]
}

fn triumphs(name: Str, topic: Str) -> List<Routine> {
  [
    routine(
      "{name} stands for Parliament",
      "And I shall go on saying it, up and down this country, until I’m elected!",
      "Your speech on {topic} has done it. You’re Minister of Fisheries.",
      "the Ministry of Fisheries",
    ),
    routine(
      "{name} finds a voice",
      "There! I’ve spoken up at last. And with no notes!",
      "Since you spoke up about {topic}, I’ve found courage too. I’ve sent back a soup.",
      "the soup I sent back",
    ),
    routine(
      "{name}’s award",
      "Thank you. I’d like to thank my dentist, without whom that would have been a whistle.",
      "This came for you. Best Remark about {topic}, Southern Region. It’s real tin.",
      "your real tin award",
    ),
    routine(
      "{name}’s encore",
      "You’re too kind. I’ll do it again later, with the gestures.",
      "They’re still calling for {topic} with the gestures. Just give them the arm. Oh, bravo.",
      "your gestures",
    ),
    routine(
      "{name} breaks the record",
      "And all in one breath! That’s a county record.",
      "The judges have measured your remark about {topic}. There was no wind. The record stands.",
      "the judges",
    ),
    routine(
      "{name} is right for once",
      "I’m right, aren’t I? So this is what it feels like.",
      "You were right about {topic}. I’ve had it put on a tea towel.",
      "the tea towel",
    ),
    routine(
      "{name} the poet",
      "It doesn’t rhyme, because I’m modern.",
      "Your lines on {topic} are to be set in schools. Children will hate you for centuries.",
      "your lines in schools",
    ),
    routine(
      "{name}’s elocution lessons",
      "Did you hear those vowels? Forty lessons, and worth every penny.",
      "The B.B.C. heard how you said “{topic}.” You’re reading the news at nine.",
      "the news at nine",
    ),
  ]
}

fn heartaches(name: Str, topic: Str) -> List<Routine> {
  [
    routine(
      "Nobody listens to {name}",
      "Not that anybody listens. I once left for a week, in the middle of a sentence.",
      "I did listen, you know, about {topic}. I’ve written it inside my ration book.",
      "my ration book",
    ),
    routine(
      "{name}’s old dog",
      "I used to tell that sort of thing to my old dog. He’d pretend to follow.",
      "You needed someone to tell about {topic}. He’s in the hall. He’s eaten a glove.",
      "the eaten glove",
    ),
    routine(
      "{name}’s birthday",
      "And on my birthday, too. No, it’s all right. Nobody ever does.",
      "With all the fuss over {topic}, we forgot your birthday. Here. I’ve put a candle in a scone.",
      "the candle in the scone",
    ),
    routine(
      "Something in {name}’s eye",
      "It’s nothing. I’ve got some grit in my eye. From a railway station, long ago.",
      "You’ve had that grit in your eye since {topic}. Hold still. There. You may keep the hanky.",
      "the grit in your eye",
    ),
    routine(
      "{name} never saw the sea",
      "I say these things, and all the while I’ve never once been in a boat.",
      "I thought over what you said about {topic}. I’ve booked the boating lake. Number nine.",
      "the boating lake",
    ),
    routine(
      "{name}’s novel",
      "That was to be the first line of my novel. I never thought of a second.",
      "I’ve a second line for your novel about {topic}. “And they were all right in the end.”",
      "your novel",
    ),
    routine(
      "{name}’s lost balloon",
      "It takes me back to a balloon that I had. I only let go to wave at it.",
      "After {topic}, I rang Lost Property. Red, with a string? It came down in Kent.",
      "your balloon’s trip to Kent",
    ),
    routine(
      "{name} was never asked to dance",
      "I’d have said it at the dance, if anyone had asked me. I held the coats.",
      "Never mind {topic}. Put down those coats. May I have this waltz?",
      "our waltz",
    ),
  ]
}

fn outrages(name: Str, topic: Str) -> List<Routine> {
  [
    routine(
      "{name} isn’t sorry",
      "Yes, I said it! And I only said it to spoil your afternoon.",
      "For what you said about {topic}, you’re to have the chair with the spring.",
      "the chair with the spring",
    ),
    routine(
      "{name}’s master plan",
      "And that’s only phase one. By Tuesday I shall control the Rotary Club.",
      "Your plot over {topic} has failed. You left phase two on the bus.",
      "phase two",
    ),
    routine(
      "{name} the blackmailer",
      "And I’ll say it again in church, unless I get ten shillings by Friday.",
      "Publish what you like about {topic}. I’ve found your diary, and the poems.",
      "your diary",
    ),
    routine(
      "{name} and the biscuits",
      "And while you were all listening, I licked every one of the biscuits.",
      "You used {topic} to get at the biscuits. I’m glad to say that they were the dog’s.",
      "the dog’s biscuits",
    ),
    routine(
      "{name} gives away the ending",
      "And what’s more, in that detective story you’re reading, it’s the doctor.",
      "First {topic}, and then my book. So I’ve taken one piece out of your jigsaw. Sky.",
      "that piece of sky",
    ),
    routine(
      "{name} turns on the audience",
      "Oh, boo yourselves. I’ve seen your coats, and I’ve swapped all the tickets.",
      "You’ve been beastly since {topic}. The front row is waiting for you in the car park.",
      "the car park",
    ),
    routine(
      "{name} jumps the queue",
      "And I’ll tell you something else. I have never queued in my life. I just walk in at the front.",
      "After {topic}, I reported you for queue-jumping. Your trial’s in 1960. There’s a wait.",
      "your trial",
    ),
    routine(
      "{name}’s wicked laugh",
      "Mwa ha ha. Mwa ha ha ha. I’ve been taking evening classes.",
      "Your tutor heard you cackle over {topic}. He says that it lacked evil, and you’ve failed.",
      "your cackle",
    ),
  ]
}
