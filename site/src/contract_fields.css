.field-pairs { display: grid; grid-template-columns: repeat(auto-fit, minmax(14rem, 1fr)); gap: 1rem }
.extension .input { flex: none; width: 9rem }
