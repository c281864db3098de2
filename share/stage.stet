// How far a memo has got.

// `edited` means that the memo is published, and its draft has changed since.
pub type Stage = draft | published | edited | archived

// Whether it's published and not archived. An edited memo stays in force as it was last published.
pub fn Stage.is_in_force(self) -> Bool { self is :published | :edited }
