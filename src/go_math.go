// The Go side of go_math.stet. stet adds its types and a main function to this package.
package main

import "math"

func Erfinv(x float64) float64 {
	return math.Erfinv(x)
}
