.scenery { pointer-events: none }
.shade { fill: #1c2b1440 }
.leaves { fill: #35582e }
.lit { fill: #47703a }
.bright { fill: #5f8a48 }
