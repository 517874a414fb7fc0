// Why a request got `ERR`. A reply has the case's name, and README.md explains each one.
pub type Refusal =
  | unknown_command
  | line_too_long
  | bad_arguments
  | bad_name
  | bad_size
  | size_differs
  | too_many_queues
  | no_queue
  | bad_head
  | bad_index
  | bad_token
  | not_owner
  | head_in_flight
  | index_in_flight
  | too_far
  | not_in_flight
  | not_empty
  | no_memory
  | not_saved
  | unconfirmed
