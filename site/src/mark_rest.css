.mark-rest { min-height: 3rem; font-weight: 600 }
.alert { overflow-wrap: anywhere }
