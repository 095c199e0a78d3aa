// Works out how many hours a leave request takes from someone with an uneven working pattern, and
// finds the longest breaks that some hours could buy. Import the modules that you need:
// - office_files reads a Calendar from the office's JSON.
// - calendars, patterns, shifts and dates make one from values.
// - quotes cuts a request into charged and free pieces.
// - breaks suggests the longest breaks.

pub module
