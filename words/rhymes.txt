# The words that may end a rhyming line. Each row sounds alike from the last stressed vowel on.
# Words joined by = also share the consonants before that vowel, so they echo and don't rhyme.
# A spelling has one entry, so the verse may rhyme "row" only with "go", for example.

again men pen ten
but hut shut
canteen=fourteen green machine
eleven heaven
hearse reverse=verse
