// Whether the help is open.

pub var is_open = false

pub fn set_open(opened: Bool) { @is_open = opened }
