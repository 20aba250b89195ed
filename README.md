# entrain
A package that lets hundreds of adaptive oscillators fall into step with a rhythm, and predicts where listeners will tap and when they will change their minds.
