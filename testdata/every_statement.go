// Package p has every kind of statement, and a comment in every place where one stays put.
package p

func everyStatement(values []float64, item any, in, out chan int) (total float64, err error) {
	// above the first statement
	const limit = 3 // beside a declaration
	type pair struct{ left, right int }

	/* after a blank line */
	var i int
//line motion.f:12
	i = 0
start: // beside a label
	i++
	if i < limit {
		goto start // beside a goto
	} else if n := len(values); n == 0 || (pair{1, 2}) == (pair{n, i}) {
		return
	} else {
		total = 1 + // inside a statement
			2
		// at the end of an arm
	} // after a brace
rows:
	for j := 0; j < i; j++ {
		for _, value := range values {
			switch sign := value * 2; {
			// above a case
			case sign < 0, sign > 9:
				continue rows
				// at the end of a case
			case sign == 0:
				fallthrough
			default:
				break rows
			}
		}
		for i > 0 {
			continue
		}
	}
	switch kind := item.(type) {
	case int:
		if kind > 0 {
			goto done
		}
		i = kind
	done:
		;
	case nil:
	}
	select {
	case n := <-in:
		out <- n
	default:
		// alone in a case
	}
	defer func() {
		// inside a literal
		text := `two
lines`
		panic(text)
	}()
	{
		go everyStatement(nil, nil, in, out)
	}
	for {
	}
}
