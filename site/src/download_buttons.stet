import browser
import icons { Icon }
import ../../src/downloads

pub view DownloadButtons(has_diary: Bool) {
  <div class="row">
    <button on.click={save(await Server.downloads.neighbourhood(), "neighbourhood-nights.csv")}>
      <Icon name={icons.download}/>"Download the neighbourhood's nights"
    </button>
    if has_diary {
      <button on.click={save(await Server.downloads.diary(), "our-noise-diary.csv")}>
        <Icon name={icons.download}/>"Download your own diary"
      </button>
    }
  </div>
}

fn save(sheet: Text, name: Str) { Files.download(File([sheet], name)) }
