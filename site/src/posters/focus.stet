// Keeps the keyboard's focus on whichever poster is up.

// A press on anything but a control takes the focus to whatever is behind, where a poster can't
// hear its keys. So this hands it on to the poster's main button, if a poster is up.
pub fn hand_to_poster() { Window.focus_match(".poster .primary", 0) }
