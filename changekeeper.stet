// Decides which notes and coins a self-service till accepts, and how it pays change.
