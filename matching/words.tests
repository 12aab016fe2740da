expect wording("line too long (88 > 79)") == wording("line too long (104 > 79)")
expect wording("x1 is unused") != wording("x2 is unused")
expect wording("é1 is unused") != wording("é2 is unused")
expect wording("a < b") != wording("a > b")
