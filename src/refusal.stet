// Why a run won't start.
pub data Refusal { message: Text }
