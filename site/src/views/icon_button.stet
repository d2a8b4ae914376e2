import icons { Drawing, Icon }

// A button with only an icon, whose label is its tooltip and its name for screen readers.
pub view IconButton(label: Str, icon: Drawing, ...button) {
  <button class="icon" aria-label={label} data-tip={label} ...><Icon name={icon}/></button>
}
