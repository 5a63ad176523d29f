// Why a request was rejected. A rejected request changes nothing.
pub type Rejection =
  | unknown_command
  | bad_arguments
  | full  // The request would go over one of the server's limits.
