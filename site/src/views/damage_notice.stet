// Says that a stored project couldn't be read, and offers what was found.
import browser
import ../damaged_projects

pub view DamageNotices() {
  for text in damaged_projects.texts {
    <div class="alert warning damaged" role="alert">
      <p>
        <strong>"The saved project couldn’t be read."</strong>
        " The sample took its place. Download its text to keep it, since dismissing this deletes it."
      </p>
      <button class="small" on.click={Files.download(File([text], "damaged-caption-rules.json"))}>
        "Download its text"
      </button>
      <button class="ghost small" on.click={damaged_projects.dismiss(text)}>"Dismiss"</button>
    </div>
  }
}
