// The company's stock twists, for a line that the writer didn't see coming.
import ./script { Speech, Twist, say }
import ./signs { Sign }

pub fn twist(sign: Sign, speech: Speech, topic: Str) -> Twist {
  Twist {
    title: "{speech.speaker.called} on {topic}",
    cover: "And I meant that as {sign.meaning}.",
    payoff: say(speech.listener, speech.speaker, "You were right about {topic}."),
  }
}
