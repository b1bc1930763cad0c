// The heading of an ending or a night's result.

// It takes the focus, since the button that led here has gone.
pub view Headline(id: Literal, overline: Str, title: Str) {
  task move_focus { Window.focus(id) }

  <hgroup><p>{overline}</p><h2 id={id} tabindex="-1">{title}</h2></hgroup>
}
