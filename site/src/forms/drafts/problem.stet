// Why a form is refused, in a sentence for the clerk.
pub data Problem { text: Text }
