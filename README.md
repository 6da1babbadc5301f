# renumber
Changes the identity numbers of a factory's cellular radios, one at a time.
