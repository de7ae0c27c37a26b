// Tells the sailor when something that she had saved can't be read.
