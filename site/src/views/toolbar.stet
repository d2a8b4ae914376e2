// The buttons that act on the tune as a whole.
import icons { Icon }
import ../address

pub view Toolbar() {
  <div class="row toolbar">
    <button class="ghost" on.click={address.copy_link()}>
      <Icon name={icons.link}/>"Copy link"
    </button>
  </div>
}
