# redaction
A streaming buffer that holds a document's bytes until several checkers have cleared them, and then
releases them with the marked ranges replaced by labels.
