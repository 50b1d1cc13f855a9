// Why a request was refused. The client is sent the case's name.
pub type Refusal =
  | unknown_command
  | bad_syntax
  | bad_name
  | out_of_range
  | too_few_points
  | too_many_points
  | open_ring
  | no_such_shape
  | no_such_layer
  | no_such_tile  // It has already ended, or was never requested.
  | stale_id
  | too_many_tiles
  | too_many_layers
  | map_full
  | not_saved    // The edit had no effect, and can be sent again.
  | maybe_saved  // The disk failed partway. Sending the edit again is safe.
