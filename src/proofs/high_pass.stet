// Why the filter's blocks give the levels of the whole recording.
part of high_pass
