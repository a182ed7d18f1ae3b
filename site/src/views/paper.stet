// The transcript, as a typed script.
import browser
import icons { Icon }
import router
import widgets/toasts
import ../broadcast
import ../play/saturday
import ../transcript

action copy_out(text: Text, what: Text) {
  skip if running

  if await Clipboard.write(text) {
    toasts.show("The {what} is copied.", kind: :success)
  } else {
    toasts.show("This browser wouldn’t copy the {what}.", kind: :error)
  }
}

pub view Paper() {
  live text = transcript.text(broadcast.performance)

  <section class="transcript" aria-label="Transcript">
    <div class="sharing">
      <button class="small" on.click={copy_out("{window.origin}{router.url}", "link")}>
        <Icon name={icons.link}/>
        "Copy link"
      </button>
      <button class="small" on.click={copy_out(@text, "transcript")}>
        <Icon name={icons.clipboard}/>
        "Copy transcript"
      </button>
      <button class="small" on.click={Files.download(File([@text], "an-ordinary-saturday.txt"))}>
        <Icon name={icons.download}/>
        "Download"
      </button>
    </div>
    <article class="paper">
      <h2>{saturday.title}</h2>
      <p class="subtitle">"As broadcast live"</p>
      for i, entry in transcript.entries(broadcast.performance) key i { <Typed entry={entry}/> }
    </article>
  </section>
}

view Typed(entry: transcript.Entry) {
  match entry {
    :heading(scene) => <h3>{transcript.heading(scene)}</h3>
    :direction(words) => <p class="direction">"({words})"</p>
    :speech(line) => <p class="speech">
      <b>{line.speech.speaker.called}</b>
      " "
      <span>
        {line.speech.words} if line.ad_lib_for is not none { " " <small>"ad lib"</small> }
      </span>
    </p>
    :reaction(sign, cover) => <p class="covered tint-{sign.name}">
      <mark>{sign.reaction}</mark>" {cover}"
    </p>
  }
}
