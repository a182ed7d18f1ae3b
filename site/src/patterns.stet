// The company's patterns for a later sign. Each has to suit any speaker and any detail, before or
// after the payoff, so none of them settles anything about the story itself.
import ./signs { Sign }

// What a speaker says to justify a sign on a line with this detail. `used` is how many later signs
// of this kind there have been, so that no pattern comes round again too soon.
pub fn answer(sign: Sign, detail: Str, used: Size) -> Text {
  patterns = match sign {
    :laugh => laughing_answers(detail)
    :gasp => gasping_answers(detail)
    :applaud => applauding_answers(detail)
    :sigh => sighing_answers(detail)
    :boo => booing_answers(detail)
  }

  patterns[used % patterns.size]
}

fn laughing_answers(detail: Str) -> List<Text> {
  [
    "I’m sorry, I can’t keep a straight face. I was all right until I got to {detail}.",
    "Well, you have to laugh. Just shut your eyes, and picture {detail}.",
    "I tried the bit about {detail} on the coalman. He dropped a hundredweight.",
    "Oh, don’t. If I think about {detail} again, I shall do myself a mischief.",
    "There’s a limerick in {detail}, you know. I’ve got as far as the rude line.",
    "It shouldn’t be funny. But you try saying “{detail}” with any dignity.",
    "I shall think of {detail} at the dentist’s, and have to be led out with hiccups.",
    "You’re smiling. You are! Nobody can hold out against {detail}.",
    "Who needs the Goon Show? I could dine out on {detail} for a year.",
  ]
}

fn gasping_answers(detail: Str) -> List<Text> {
  [
    "Keep your voice down. People have disappeared for knowing less about {detail}.",
    "And here’s the odd thing. A man in a raincoat has been asking about {detail}.",
    "Did you see that? The moment that I mentioned {detail}, a curtain twitched.",
    "I dreamed about {detail} a month ago. Before any of this. Explain that.",
    "I rang Scotland Yard about {detail}. They said “Who told you?” and hung up.",
    "Wait. What did I just say about {detail}? Good heavens. It all fits.",
    "I looked for {detail} in the encyclopedia. Somebody had torn out the page.",
    "It was all in my horoscope this morning, right down to {detail}.",
    "If I should meet with an accident, tell the inspector about {detail}. He’ll know.",
  ]
}

fn applauding_answers(detail: Str) -> List<Text> {
  [
    "Thank you. I think that we can all be proud of {detail}. I know I am.",
    "Yes! Let the Americans have their Elvis. Can they match {detail}?",
    "They’ll speak of {detail} for a thousand years. And we can say that we were here.",
    "No, no, don’t clap me. Save it for {detail}. Oh, go on, then.",
    "It makes one proud to be British. I shall write to The Times about {detail}.",
    "Let’s hear it for {detail}! Hip hip! I’ll do the hoorays myself.",
    "First penicillin, then the four-minute mile, and now {detail}. What an age!",
    "Quite right. If there’s any justice, they’ll put {detail} on a stamp.",
    "I’m not one for speeches. But please be upstanding for {detail}!",
  ]
}

fn sighing_answers(detail: Str) -> List<Text> {
  [
    "Forgive me. I can never get as far as {detail} without a lump in my throat.",
    "And one day, there’ll be nobody left who remembers {detail}.",
    "I shall lie awake tonight, thinking about {detail}. I expect it will drizzle.",
    "If only my poor godmother had lived to hear about {detail}. She had so little.",
    "We were all so young, before {detail}. Where does it go?",
    "It’s silly, the things that set one off. With me, it’s {detail}. Have you a hanky?",
    "I’ve written a poem about {detail}. It’s mostly blots. I was crying.",
    "I think I shall go and stand in some fog, and brood on {detail}.",
    "I had nobody else to tell about {detail}. I did try the operator.",
  ]
}

fn booing_answers(detail: Str) -> List<Text> {
  [
    "Boo all you like. I only brought up {detail} to watch you squirm.",
    "And I’ve sold the story of {detail} to the newspapers. With your address.",
    "And I shall bring up {detail} every Christmas. Just as you’re starting to relax.",
    "I’ve been taking bets on {detail}. I had the Brownies for every penny.",
    "And if anyone complains about {detail}, I shall blame you. I’ve been rehearsing.",
    "Yes, I’m gloating. I haven’t enjoyed anything as much as {detail} since rationing.",
    "It’ll cost you half a crown to keep me quiet about {detail}. Weekly.",
    "I’ve told the whole chip shop about {detail}. I did your voice. Unkindly.",
    "I could have broken it gently about {detail}. But where’s the fun in that?",
  ]
}
