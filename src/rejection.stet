// Why a request was rejected. A rejected request changes nothing.
import ./names { WorkerId }

pub type Rejection =
  | unknown_command
  | bad_arguments
  | no_worker(WorkerId)
  | full  // The request would go over one of the server's limits.
