# name   kind    size  period  colors, from low to high
cobbles  stone   256   5       #26231f #7d766a #d6cfbf
slate    stone   128   3       #14171c #4a5666 #a9b6c4  seed=4
moss     moss    256   4       #14210d #3f6420 #7fa336 #cfdc7a
beach    sand    256   3       #9c7445 #d9b77c #f7e6ba
mars     sand    128   2       #4f1f12 #a8502a #e39a62  seed=2
sky      clouds  256   3       #3f7fd0 #a9c9ee white
