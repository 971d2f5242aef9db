# Blind Offers on Disputed Orders

An HTTP service that settles order disputes when two sides' hidden offers cross, and sends what
remains to an arbitrator who must choose one final offer.
