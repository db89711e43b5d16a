// How the range was fitted to the canvas in the latest frame.
import ../paint/camera { Camera }

pub var camera = Camera { width: 0.0, height: 0.0 }

pub fn fit(width: Int, height: Int) { @camera = Camera { width: F64(width), height: F64(height) } }
