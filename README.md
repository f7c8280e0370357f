# Jump Untangler

Rebuilds loops and branches from the gotos in mechanically translated Go. See SPEC.md.
