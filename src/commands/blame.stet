// Says, for the claims on the commands, when a run's failure is a bad input.
import io
import ../files/destination { overlap }
import ../files/input { read_parameters, read_stations }
import ../fitting/leave_out
import ./fit_command

// The inputs get the blame exactly if one couldn't be read or would have been overwritten, if
// --check or --reject was misused, or if an output was found to clash with the report or the other
// output before the fit.
pub spec fn is_input_at_fault() -> Bool {
  read_stations failed _
    or read_parameters failed _
    or fit_command.read_plan failed _
    or io.is_same_file returned true
    or (overlap returned :one_file and leave_out.fit_the_rest never called)
}
