svg { width: 5.5rem; height: auto }
.ground { stroke: #68884a; stroke-width: 3; stroke-linecap: round }
.wood { fill: #6b4f3a }
.leaves { fill: #6f9a4f }
.stone { fill: #d2bf9f }
.roof { fill: #a8573a }
.sails { stroke: light-dark(#6b4f3a, #b08f70); stroke-width: 3.5; stroke-linecap: round }
.cliff { fill: #8b8794 }
.snow { fill: #e9e8f0 }
