import icons { Icon }

// A button whose label is its tooltip.
pub view IconButton(label: Str, icon: icons.Drawing, ...button) {
  <button class="small icon" aria-label={label} data-tip={label} ...><Icon name={icon}/></button>
}
