.snapshot { --ghost: #d3c2ac; display: block; width: 100%; height: auto }
