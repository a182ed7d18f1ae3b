// The company's patterns for a later sign. Each has to suit any speaker and any detail, before or
// after the payoff, so none of them settles anything about the story itself.
import ./signs { Sign }

// The cover that a speaker gives a sign on a line with this detail. `used` is how many later signs
// of this kind there have been, so that no pattern comes round again too soon.
pub fn cover(sign: Sign, detail: Str, used: Size) -> Text {
  patterns = match sign {
    :laugh => laughing_covers(detail)
    :gasp => gasping_covers(detail)
    :applaud => applauding_covers(detail)
    :sigh => sighing_covers(detail)
    :boo => booing_covers(detail)
  }

  patterns[used % patterns.size]
}

// What the listener says back, to square a sign with the `first` one that the thread had. The
// detail is from that one's cover. `used` is how many threads this sign has complicated. A reply
// may be heard long after its sign, so there is one for each of the twelve threads that a show can
// complicate.
pub fn reply(sign: Sign, first: Sign, detail: Str, used: Size) -> Text {
  patterns = match sign {
    :laugh => laughing_replies(first, detail)
    :gasp => gasping_replies(first, detail)
    :applaud => applauding_replies(first, detail)
    :sigh => sighing_replies(first, detail)
    :boo => booing_replies(first, detail)
  }

  patterns[used % patterns.size]
}

fn laughing_covers(detail: Str) -> List<Text> {
  [
    "I’m sorry, I can’t keep a straight face. I was all right until I got to {detail}.",
    "Well, you have to laugh. Just shut your eyes, and picture {detail}.",
    "I tried the bit about {detail} on the coalman. He dropped a hundredweight.",
    "Oh, don’t. If I think about {detail} again, I shall do myself a mischief.",
    "There’s a limerick in {detail}, you know. I’ve got as far as the rude line.",
    "It shouldn’t be funny. But you try saying “{detail}” with any dignity.",
    "I shall think of {detail} at the dentist’s, and have to be led out with hiccups.",
    "You’re smiling. You are! Nobody can hold out against {detail}.",
    "Who needs the Goon Show? I could dine out on {detail} for a year.",
  ]
}

fn gasping_covers(detail: Str) -> List<Text> {
  [
    "Keep your voice down. People have disappeared for knowing less about {detail}.",
    "And here’s the odd thing. A man in a raincoat has been asking about {detail}.",
    "Did you see that? The moment that I mentioned {detail}, a curtain twitched.",
    "I dreamed about {detail} a month ago. Before any of this. Explain that.",
    "I rang Scotland Yard about {detail}. They said “Who told you?” and hung up.",
    "Wait. What did I just say about {detail}? Good heavens. It all fits.",
    "I looked for {detail} in the encyclopedia. Somebody had torn out the page.",
    "It was all in my horoscope this morning, right down to {detail}.",
    "If I should meet with an accident, tell the inspector about {detail}. He’ll know.",
  ]
}

fn applauding_covers(detail: Str) -> List<Text> {
  [
    "Thank you. I think that we can all be proud of {detail}. I know I am.",
    "Yes! Let the Americans have their Elvis. Can they match {detail}?",
    "They’ll speak of {detail} for a thousand years. And we can say that we were here.",
    "No, no, don’t clap me. Save it for {detail}. Oh, go on, then.",
    "It makes one proud to be British. I shall write to The Times about {detail}.",
    "Let’s hear it for {detail}! Hip hip! I’ll do the hoorays myself.",
    "First penicillin, then the four-minute mile, and now {detail}. What an age!",
    "Quite right. If there’s any justice, they’ll put {detail} on a stamp.",
    "I’m not one for speeches. But please be upstanding for {detail}!",
  ]
}

fn sighing_covers(detail: Str) -> List<Text> {
  [
    "Forgive me. I can never get as far as {detail} without a lump in my throat.",
    "And one day, there’ll be nobody left who remembers {detail}.",
    "I shall lie awake tonight, thinking about {detail}. I expect it will drizzle.",
    "If only my poor godmother had lived to hear about {detail}. She had so little.",
    "We were all so young, before {detail}. Where does it go?",
    "It’s silly, the things that set one off. With me, it’s {detail}. Have you a hanky?",
    "I’ve written a poem about {detail}. It’s mostly blots. I was crying.",
    "I think I shall go and stand in some fog, and brood on {detail}.",
    "I had nobody else to tell about {detail}. I did try the operator.",
  ]
}

fn booing_covers(detail: Str) -> List<Text> {
  [
    "Boo all you like. I only brought up {detail} to watch you squirm.",
    "And I’ve sold the story of {detail} to the newspapers. With your address.",
    "And I shall bring up {detail} every Christmas. Just as you’re starting to relax.",
    "I’ve been taking bets on {detail}. I had the Brownies for every penny.",
    "And if anyone complains about {detail}, I shall blame you. I’ve been rehearsing.",
    "Yes, I’m gloating. I haven’t enjoyed anything as much as {detail} since rationing.",
    "It’ll cost you half a crown to keep me quiet about {detail}. Weekly.",
    "I’ve told the whole chip shop about {detail}. I did your voice. Unkindly.",
    "I could have broken it gently about {detail}. But where’s the fun in that?",
  ]
}

fn laughing_replies(first: Sign, detail: Str) -> List<Text> {
  [
    "All right, it’s funny. But I still say there’s something {first.quality} about {detail}.",
    "How can I go on {first.attitude} {detail}, if you make me giggle? I’ll do it in shifts.",
    "Let’s say that the affair of {detail} is {first.meaning} in a false nose.",
    "Trust you to find the funny side of {detail}. I’ll look after the {first.quality} side.",
    "So we’ve {first.meaning} in {detail}, and a good laugh thrown in. That’s value.",
    "I find that I can chuckle while I’m {first.attitude} {detail}. It comes out as a snort.",
    "That’s the trouble with {detail}. The more {first.quality} it all gets, the more I laugh.",
    "I’ll laugh with you until six. After that, I go back to {first.attitude} {detail}.",
    "Only you could take {first.meaning} like {detail}, and slip a whoopee cushion under it.",
    "I had every intention of {first.attitude} {detail}. Now look at me. I’m helpless.",
    "You’ve a gift. It’s as {first.quality} as ever about {detail}, and I’m grinning like a fool.",
    "Very well, we’ll call {detail} {first.meaning} with a punch line. Don’t do it again.",
  ]
}

fn gasping_replies(first: Sign, detail: Str) -> List<Text> {
  [
    "So all the while I was {first.attitude} {detail}, I was looking straight at the evidence!",
    "Something as {first.quality} as {detail} makes the perfect disguise. Who would suspect?",
    "Then we must go on {first.attitude} {detail}, as if we’d noticed nothing. Act naturally.",
    "I still call the affair of {detail} {first.meaning}. But I shall dust it for prints.",
    "A thing can be {first.quality} and fishy at once. From now on, I’m watching {detail}.",
    "I always felt there was something {first.quality} about {detail}. Now I’m bolting my door.",
    "So behind {first.meaning} like {detail}, there’s a mystery. I’ll fetch my torch.",
    "I’ve told a constable about {detail}. He says it’s {first.quality}, and don’t leave town.",
    "You’ve made my blood run cold. I shall be {first.attitude} {detail} with the light on.",
    "To think that I took {detail} for {first.meaning}, and nothing more. How blind I’ve been!",
    "It’s {first.quality} about {detail}, all right. A little too {first.quality}, wouldn’t you say?",
    "Somebody wants us {first.attitude} {detail}, so that we won’t ask questions. I’m asking.",
  ]
}

fn applauding_replies(first: Sign, detail: Str) -> List<Text> {
  [
    "You’re right to be proud. Nobody does {first.quality} like us. Just look at {detail}.",
    "I shall go on {first.attitude} {detail}. But I’ll do it standing up, out of respect.",
    "If we must have {first.meaning} like {detail}, then let it be the best in the land.",
    "I’ve entered {detail} in the county show, as the most {first.quality} exhibit. We can’t lose.",
    "It takes real talent to be as {first.quality} as {detail}. Credit where it’s due.",
    "Bravo! And I say that as one who’s spent the whole day {first.attitude} {detail}.",
    "There’s a medal in this. “For {first.quality} conduct, in the matter of {detail}.”",
    "Take your bow. We can get back to {first.attitude} {detail} after the lap of honour.",
    "I took {detail} for {first.meaning}, and I still do. But what a magnificent specimen!",
    "I’ve stopped {first.attitude} {detail} just long enough to shake your hand. There. Well done.",
    "It isn’t every family that can make a success of {first.meaning} like {detail}.",
    "I shall tell my bridge club how {first.quality} it is about {detail}. They’ll be green.",
  ]
}

fn sighing_replies(first: Sign, detail: Str) -> List<Text> {
  [
    "There I was, {first.attitude} {detail}, and I never saw that your heart was breaking.",
    "It’s {first.quality} about {detail}, and it’s sad as well. Here, have half of my hanky.",
    "Scratch {first.meaning} like {detail}, and there’s always somebody crying underneath.",
    "I shall still be {first.attitude} {detail}. But gently, now that I know how you feel.",
    "Why must the {first.quality} things always be the sad ones? Take {detail}. No, I can’t go on.",
    "So it’s {first.meaning}, with cellos. I’ll never think of {detail} again without a sniff.",
    "You have a good cry. I’ll carry on {first.attitude} {detail} for the both of us.",
    "I knew it was {first.quality} about {detail}. I didn’t know that it would hurt. Come here.",
    "One day we’ll look back on {detail}, and say “How {first.quality},” and go very quiet.",
    "I can’t see to go on {first.attitude} {detail}. You’ve made my eyes all swimmy.",
    "Poor you. To the world, the tale of {detail} is just {first.meaning}. But we know.",
    "So that’s how it feels, behind something as {first.quality} as {detail}. Oh, my dear.",
  ]
}

fn booing_replies(first: Sign, detail: Str) -> List<Text> {
  [
    "It was only {first.quality} about {detail}, until you spoke. Now it’s nasty as well.",
    "Here am I, {first.attitude} {detail} in good faith, and you stoop to that.",
    "You’ve taken {first.meaning} like {detail}, and dragged it through the mud. For shame.",
    "It’s {first.quality} about {detail}, and it’s beastly of you. I shall minute both.",
    "I shall go on {first.attitude} {detail}. But I shan’t be speaking to you while I do it.",
    "Only you could find the wicked side of something as {first.quality} as {detail}.",
    "Call the affair of {detail} {first.meaning}, by all means. You’re still getting no cake.",
    "I’m writing to my M.P. Page one is how {first.quality} it is about {detail}. Page two is you.",
    "You brute! Some of us were perfectly happy {first.attitude} {detail}.",
    "We had {first.meaning} in {detail}, fair and square. And then you had to cheapen it.",
    "I’m still {first.attitude} {detail}, but now I’m ashamed to be seen with you as well.",
    "However {first.quality} it may be about {detail}, that was low. Go and stand in the corner.",
  ]
}
