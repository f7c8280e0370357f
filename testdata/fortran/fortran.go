// Package fortran stands for a team's own package, which Go can compile but the untangler can't load.
package fortran

type (
	Logical bool
	Real    float64
	Integer int
	Turns   func(func() bool)
	Row     [4]int
	List    []int
	Block   struct {
		N  int
		X  float64
		Ok Logical
	}
)

const Stop = "stop"

func Not(value bool) bool { return !value }
