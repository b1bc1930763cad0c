// A movement that a figure makes once, as it's drawn. Each is an animation in style.css.
pub type Pose = still | nod | bow | deep_bow | lean_back | hop | shiver
