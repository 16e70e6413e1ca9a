// A place anywhere in the picture, for a test's parameters to draw.
import ../vector { Vector }

pub data Spot { x: u8, y: u8 }

pub fn Spot.place(self) -> Vector { Vector { x: F64(@x) * 1000.0, y: F64(@y) * 460.0 } / 255.0 }
