// How many bits a page number or a key is shifted by, which is the logarithm of a number of them.
pub type Shift = Int where 0 <= it < 64
