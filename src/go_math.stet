// Go's math package. go_math.go answers the port.

pub port GoMath {
  erfinv(x: F64) readonly -> F64
}
