// What the reader can choose about matching, apart from the query.

pub data Options { match_case: Bool = false, whole_words: Bool = false }
