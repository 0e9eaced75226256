// Lemmas for the proofs in marks.stet.
part of marks
