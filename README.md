# Traceable Copies for Judges

An HTTP manuscript store that gives each prize judge a distinct copy of a book, and works out which
copies could explain a leaked excerpt.
