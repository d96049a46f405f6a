import ../rules/names

// A guest's row in a list: their hat, their name, and then what's said of them.
pub view GuestLine(who: Size, children: view(), ...button) {
  <button class="plain line" ...>
    <span class="hat" aria-hidden="true">{names.initial(who)}</span>
    <b>{names.guest(who)}</b>
    children()
  </button>
}
