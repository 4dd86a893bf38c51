// Says that a stored project couldn't be read, and offers what was found.
import browser
import ../workbench

pub view DamageNotices() {
  for text in workbench.damaged_texts {
    <div class="alert warning damaged" role="alert">
      <p>
        <strong>"The saved project couldn’t be read."</strong>
        " The sample took its place. Download its text to keep it, since dismissing this deletes it."
      </p>
      <button class="small" on.click={Files.download(File([text], "damaged-caption-rules.json"))}>
        "Download its text"
      </button>
      <button class="ghost small" on.click={workbench.dismiss_damaged(text)}>"Dismiss"</button>
    </div>
  }
}
