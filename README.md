# Download Type Gate
A library for a download manager in C. It holds back the start of each download until its real file type is known, and then passes or stops it according to a parent's rules.
