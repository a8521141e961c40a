// Copying a link to a kit, and opening one.
import browser
import icons { Icon }
import router
import ./new_kit
import ./rules/link { LinkNumber }
import ./saving

// A test's browser never refuses to copy, so this port lets a test stand in for one that does.
pub port Copier {
  write(text: Str) within forever -> copied | refused
}

pub data BrowserCopier {}

pub BrowserCopier is Copier {
  fn write(self, text: Str) -> Copier.write {
    if await Clipboard.write(text) { :copied } else { :refused }
  }
}

type Outcome = copied | refused(address: Text)

// This is given the kit's number alone, so it can't give away how the kit was raised.
pub view KitLink(kit_number: Int) {
  var outcome: Outcome? = none

  action copy_link(number: LinkNumber) {
    skip if running

    claim never uses Storage.set

    @outcome = none
    address = link.address_of(window.location.origin + window.location.pathname, number)
    @outcome = if await Copier.write(address) is :copied { :copied } else { :refused(address) }
  }

  <div class="kit-link">
    <b>"Kit {kit_number}"</b>
    if LinkNumber.of(kit_number) is some(number) {
      <button on.click={copy_link(number)}><Icon name={icons.link}/>"Copy link"</button>
    }
    // A screen reader may not announce a status that appears along with its text, so this stays.
    <p role="status">
      match @outcome {
        some(:copied) => "Link copied."
        some(:refused(address)) => {
          "This browser wouldn't copy the link, so copy it by hand: "
          <code>{address}</code>
        }
        none => {}
      }
    </p>
  </div>
}

task open_link {
  restart on saving.linked_kit

  number = saving.linked_kit else return
  await new_kit.offer_linked(number)

  // Taking the link out of the address lets a reload carry on with the saved game, unasked. The
  // router can't go to a path that begins with two slashes, so there a reload asks again.
  await until saving.is_saved
  router.replace(Href.on_this_site(window.location.pathname) else return)
}
