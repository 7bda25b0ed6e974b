// Holds back the start of a download until its real type is known, and then passes or stops it by
// a parent's rules.
