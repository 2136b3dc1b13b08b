// The record of what has been changed on a flight since its first seal.
