// The most pixels that a photo can have each way. The page shrinks one to fit, and the server takes
// none that's larger, since a small file can take gigabytes to draw.
pub const side_limit = 1_200
