# liveviews
A Stet package that holds a list, and keeps filtered and sorted views of it up to date.
