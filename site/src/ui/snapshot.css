.snapshot { --ghost: #e6dccf; display: block; width: 100%; height: auto }
