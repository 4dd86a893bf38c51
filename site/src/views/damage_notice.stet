// Says that a stored project couldn't be read, and offers what was found.
import browser
import ../damaged_projects
import ./notice { Notice }

pub view DamageNotices() {
  for text in damaged_projects.texts {
    <Notice
      class="damaged"
      headline="The saved project couldn’t be read."
      detail="The sample took its place. Download its text to keep it, since dismissing this deletes it."
    >
      <button class="small" on.click={Files.download(File([text], "damaged-caption-rules.json"))}>
        "Download its text"
      </button>
      <button class="ghost small" on.click={damaged_projects.dismiss(text)}>"Dismiss"</button>
    </Notice>
  }
}
